import server/scenarios { kill, start }
import ./helpers {
  add_crew, between, jpeg, send_photo, shot_address, sign_up, submit, two_hander, with_server,
}

test "an open page hears of every edit to its scene, and finds it in the live part" with scenarios {
  with_server(() => {
    (ann, bo) = (sign_up("ann"), sign_up("bo"))
    film = submit(ann, "/productions", "title=Rope")
    _ = add_crew(ann, film, "bo")
    scene = two_hander(ann, film)
    _ = submit(ann, "{scene}/shots", "label=A&x=0&y=100")
    _ = send_photo(ann, scene, jpeg("plan"))
    shot = shot_address(ann, scene, "A")

    events = bo.stream("{scene}/changes")
    expect events.next(2s).contains("changed")
    var shown = live_part(bo.get(scene).body)
    for (path, form) in [
      ("{scene}/shots", "label=B&x=0&y=-100"),
      (shot, "label=A&x=0&y=0"),
      ("{shot}/delete", ""),
      ("{scene}/marks", "name=Sam&x=0&y=100"),
      ("{scene}/axis", "from=Rick&to=Sam"),
      ("{scene}/marks/delete", "name=Ilsa"),
      ("{scene}/title", "title=Bar"),
      ("{scene}/photo/delete", ""),
    ] {
      _ = submit(ann, path, form)
      expect events.next(2s).contains("changed")
      latest = live_part(bo.get(scene).body)
      expect latest != shown
      shown = latest
    }

    _ = two_hander(ann, film, "Another")
    expect events.read_for(5s).is_empty()
  })
}

fn live_part(page: Str) -> Text { between(page, `<section id="live">`, "</section>") }

test "a stream ends when its scene is deleted, or its viewer is taken off the crew" with scenarios {
  with_server(() => {
    (ann, bo) = (sign_up("ann"), sign_up("bo"))
    film = submit(ann, "/productions", "title=Rope")
    removal = add_crew(ann, film, "bo")
    scene = two_hander(ann, film)
    events = bo.stream("{scene}/changes")
    expect events.next(2s).contains("changed")

    _ = submit(ann, each(removal, "{scene}/delete"))
    expect events.wait_for_close(2s) is not none
    expect bo.stream("{scene}/changes").response.status() == 403
  })
}
