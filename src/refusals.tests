// Which reason an edit is given, if there's more than one to refuse it.
import server/scenarios { TestClient }
import ./helpers {
  clean_scene, new_film, refusal_in, sheet_rows, shot_address, sign_up, submit, with_server,
}

fn answer_to(client: TestClient, path: Str, form: Str) -> Text {
  reply = client.post(path, form, :form)
  "{reply.status()} {refusal_in(reply)}"
}

test "a mark's refusal says whether the opening axis or a shot is in the way" with scenarios {
  with_server(() => {
    ann = sign_up("ann")
    scene = clean_scene(ann, new_film(ann))
    _ = submit(ann, "{shot_address(ann, scene, "1A")}/walks", "name=Ilsa&x=0&y=300")
    expect answer_to(ann, "{scene}/marks", "name=Rick&x=200&y=0")
      == "409 The axis needs two marks at different places."
    expect answer_to(ann, "{scene}/marks", "name=Rick&x=0&y=300")
      == "409 That would leave the axis's two characters on one spot as shot 1A ends."
    expect answer_to(ann, "{scene}/marks/delete", "name=Rick")
      == "409 The axis ends at that mark. Redraw the axis first."
    expect answer_to(ann, "{scene}/marks/delete", "name=Ilsa")
      == "409 A walk or turn in shot 1A names that mark. Remove that first."
  })
}

test "a missing shot is reported before a missing axis, and that before a missing mark"
    with scenarios {
  with_server(() => {
    ann = sign_up("ann")
    scene = clean_scene(ann, new_film(ann), has_axis: false)
    (kept, removed) = (shot_address(ann, scene, "1A"), shot_address(ann, scene, "1B"))
    _ = submit(ann, "{removed}/delete")
    expect answer_to(ann, "{kept}/turn", "from=Rick&to=Louis")
      == "409 Draw the scene's axis before you turn it."
    expect answer_to(ann, "{removed}/turn", "from=Rick&to=Louis")
      == "404 This scene has no such shot."
    expect answer_to(ann, "{removed}/walks", "name=Louis&x=0&y=0")
      == "404 This scene has no such shot."
    expect sheet_rows(ann, scene).is_empty() and ann.get(scene).contains("No axis yet")
  })
}

test "a shot's form is refused for a typed field before a hidden one" with scenarios {
  with_server(() => {
    ann = sign_up("ann")
    scene = clean_scene(ann, new_film(ann))
    for path in ["{scene}/shots", shot_address(ann, scene, "1A")] {
      form = "form_id=a&form_id=b&seen=a&seen=b&label=1C&x=0"
      expect answer_to(ann, path, "{form}&y=far") == "400 y: it has to be an integer"
      expect answer_to(ann, path, "{form}&y=50") == "400 seen: it was sent more than once"
    }
  })
}
