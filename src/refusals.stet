// What the supervisor is told when an edit to a diagram is refused.
import error
import ./diagram { Refusal }

// The code of the refusal that `shots.replace_shot` answers with a fresh form, and no error page.
pub const shot_has_changed = "shot_has_changed"

const shot_in_the_way = "shot_in_the_way"

pub fn explain(refusal: Refusal) -> error.Error {
  match refusal {
    :no_such_mark => error.not_found("This scene has no mark with that name.")
    :name_is_unclear => error.conflict(
      "That spelling could mean more than one mark. Copy the name from the list, or remove a mark."
    )
    :too_many_marks => error.conflict("A scene has room for {diagram.max_marks} marks.")
    :axis_has_no_length => error.conflict("The axis needs two marks at different places.")
    :mark_is_on_axis => error.conflict("The axis ends at that mark. Redraw the axis first.")
    :no_such_shot => error.not_found("This scene has no such shot.")
    :shot_has_changed => error.conflict("This shot has changed.", code: shot_has_changed)
    :too_many_shots => error.conflict("A scene has room for {diagram.max_shots} shots.")
    :bad_position => error.bad_request("The shooting order has no such position.")
    :no_axis_to_put_it_on => error.conflict("Draw the scene's axis before you put a camera on it.")
    :no_axis_to_turn => error.conflict("Draw the scene's axis before you turn it.")
    :no_such_walk => error.not_found("That character has no walk in this shot.")
    :no_such_turn => error.not_found("This shot has no turn.")
    :too_many_actions =>
      error.conflict("A scene has room for {diagram.max_actions} walks and turns in all.")
    :mark_is_named_in(shot) =>
      conflict_in(shot, `A walk or turn in shot {shot} names that mark. Remove that first.`)
    :line_has_no_length_after(shot) => conflict_in(
      shot,
      `That would leave the axis's two characters on one spot as shot {shot} ends.`,
    )
  }
}

// An error's reason may be logged, so a shot's label goes beside it, for `with_label` to fill in.
fn conflict_in(shot: Str, sentence: Literal) -> error.Error {
  conflict = error.conflict("A shot is in the way.", code: shot_in_the_way)
  error.with_sentence(conflict, sentence, [("shot", shot)])
}

// The error page's words for a refusal that names a shot, or none for any other failure.
pub fn with_label(failure: error.Error) -> Text? {
  if failure.code != shot_in_the_way { return none }
  (sentence, [(_, label)]) = (try failure.sentence()) else return none
  sentence.replace(`{shot}`, label)
}
