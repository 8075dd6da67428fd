import tasks
import server/scenarios { power_loss, start, stored_rows }
import ./helpers {
  add_crew, jpeg, new_film, send_photo, shot_address, sign_up, status_of, submit, two_hander,
  with_server,
}

test "a supervisor adds, renames and deletes scenes, and the crew only sees them" with scenarios {
  with_server(() => {
    (ann, bo) = (sign_up("ann"), sign_up("bo"))
    film = new_film(ann)
    _ = add_crew(ann, film, "bo")
    scene = submit(ann, "{film}/scenes", "title=Diner")
    expect submit(ann, "{scene}/title", "title=Kitchen") == scene
    expect bo.get(film).contains("Kitchen") and bo.get(scene).contains("No axis yet")

    for path in ["{film}/scenes", "{scene}/title", "{scene}/delete"] {
      expect status_of(bo, path, "title=Mine") == 403
    }

    expect submit(ann, "{scene}/delete") == film
    expect ann.get(scene).status() == 404 and status_of(ann, "{scene}/delete") == 404
  })
}

test "deleting a production deletes its scenes, and no others" with scenarios {
  with_server(() => {
    ann = sign_up("ann")
    (film, short) = (submit(ann, "/productions", "title=A"), submit(ann, "/productions", "title=B"))
    _ = submit(ann, "{film}/scenes", "title=Diner")
    kept = submit(ann, "{short}/scenes", "title=Street")
    expect ann.get(kept.replace(short, film)).status() == 404

    _ = submit(ann, "{film}/delete")
    expect stored_rows("scenes").size == 1 and ann.get(kept).status() == 200
  })
}

test "whatever fails, different edits that are made to a scene at once don't undo each other"
    with scenarios {
  with_server(() => {
    ann = sign_up("ann")
    scene = two_hander(ann, new_film(ann))
    for label in ["Moved", "Dropped"] { _ = submit(ann, "{scene}/shots", "label={label}&x=0&y=1") }
    (moved, dropped) = (shot_address(ann, scene, "Moved"), shot_address(ann, scene, "Dropped"))

    // Each edit's path and form, and what the page has once it's saved.
    edits: [(Str, Str, Str)] = [
      ("{scene}/title", "title=Bar", "<h1>Bar</h1>"),
      ("{scene}/marks", "name=Sam&x=5&y=6", "<td>(5, 6)</td>"),
      ("{scene}/axis", "from=Ilsa&to=Rick", "from Ilsa to Rick."),
      (moved, "label=Moved&x=7&y=8", "<td>(7, 8)</td>"),
    ]

    (replies, removal, upload) = simulate(
      () => tasks.all(
        () => tasks.map_index(edits.size, i => ann.post(edits[i].0, edits[i].1, :form)),
        () => ann.post("{dropped}/delete", "", :form),
        () => send_photo(ann, scene, jpeg("plan")),
      )
    )

    power_loss()
    start([])
    page = ann.get(scene).body
    for i, reply in replies {
      if reply.end is :status(303) { expect page.contains(edits[i].2) }
    }

    if removal.end is :status(303) { expect not page.contains("Dropped") }
    if upload.end is :status(303) { expect ann.get("{scene}/photo").bytes() == jpeg("plan") }
  })
}

test "edits that are made at once are all accepted, and an open page hears of the last"
    with scenarios {
  with_server(() => {
    ann = sign_up("ann")
    scene = two_hander(ann, new_film(ann))
    events = ann.stream("{scene}/changes")
    (_, _, upload, shown) = simulate(
      only: [],
      () => tasks.all(
        () => submit(ann, "{scene}/title", "title=Bar"),
        () => submit(ann, "{scene}/shots", "label=Wide&x=0&y=1"),
        () => send_photo(ann, scene, jpeg("plan")),
        () => {
          // As live.js does, fetch the page at each event.
          var page = ""
          while events.next(10s).end is not :gave_up { page = ann.get(scene).body }
          page
        },
      ),
    )

    expect upload.status() == 303
    expect ["<h1>Bar</h1>", "<td>Wide</td>", `class="photo"`].all(part => shown.contains(part))
  })
}
