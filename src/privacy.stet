// Proves that a GET tells an outsider nothing about a production, not even that it exists. Nothing
// calls this code.
//
// A new GET whose path names a production needs a case here. So have its handler read the store
// through one function of the State and the caller, as those below do.
import error
import server/http { SignedIn }
import ./photos
import ./productions
import ./report
import ./scene_page
import ./shots
import ./state { State }

pub type Get = production_page | production_sheet | scene(id: Text, SceneGet)
pub type SceneGet = page | changes | shot(id: Text) | flags | sheet | photo

type Outcome<T> = replied(T) | refused(error.Error)

fn outcome<T>(reply: fn() -> T fails error.Error) -> Outcome<T> {
  :replied(reply() catch refusal { return :refused(refusal) })
}

// Whatever they ask for, and whether or not it exists, an outsider gets the same plain 404.
pub fn outsider_finds_nothing(
  state: State,
  caller: SignedIn<Text>,
  film: Str,
  get: Get,
  form_id: Str,
) -> ProofOnly<Bool> fails nothing {
  claim result

  // This doesn't call `is_supervisor` or `is_crew`, or a mistake there would change the rule too.
  if state.productions.get(film)?.supervisor == caller.id or state.crew.has((film, caller.id)) {
    return proof_only(true)
  }

  answer = outcome(() => match get {
    :production_page => _ = productions.page(state, caller, film, form_id)
    :production_sheet => _ = report.scene_keys(state, caller, film)
    :scene(id, :page) => _ = scene_page.page(state, caller, film, id, form_id)
    :scene(id, :changes) => _ = scene_page.revision(state, caller, film, id)
    :scene(id, :shot(shot)) => _ = shots.page(state, caller, film, id, shot)
    :scene(id, :flags) => _ = report.flags_page(state, caller, film, id)
    :scene(id, :sheet) => _ = report.scene_sheet(state, caller, film, id)
    :scene(id, :photo) => _ = photos.find(state, caller, film, id)
  })

  proof_only(answer is :refused(refusal) and identical(refusal, error.not_found()))
}

// Nor can they learn of it through a scene of their own. Each reply or refusal there would be just
// the same if the `secret` production had never existed.
pub fn other_scenes_show_nothing(
  edit state: State,
  caller: SignedIn<Text>,
  secret: Str,
  film: Str,
  id: Str,
  get: SceneGet,
  form_id: Str,
) -> ProofOnly<Bool> fails nothing {
  claim result

  if film == secret { return proof_only(true) }

  match get {
    :page => ignores(edit state, secret, seen => scene_page.page(seen, caller, film, id, form_id))
    :changes => ignores(edit state, secret, seen => scene_page.revision(seen, caller, film, id))
    :shot(shot) => ignores(edit state, secret, seen => shots.page(seen, caller, film, id, shot))
    :flags => ignores(edit state, secret, seen => report.flags_page(seen, caller, film, id))
    :sheet => ignores(edit state, secret, seen => report.scene_sheet(seen, caller, film, id))
    :photo => ignores(edit state, secret, seen => photos.find(seen, caller, film, id))
  }
}

fn ignores<T: Copy + Owned>(
  edit state: State,
  secret: Str,
  reply: fn(State) -> T fails error.Error,
) -> ProofOnly<Bool> {
  before = outcome(() => reply(state))
  state.remove_production(secret)
  after = outcome(() => reply(state))
  proof_only(identical(before, after))
}
