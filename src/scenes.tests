import server/scenarios { stored_rows }
import ./helpers { add_crew, sign_up, status_of, submit, with_server }

test "a supervisor adds, renames and deletes scenes, and the crew only sees them" with scenarios {
  with_server(() => {
    (ann, bo) = (sign_up("ann"), sign_up("bo"))
    film = submit(ann, "/productions", "title=Rope")
    _ = add_crew(ann, film, "bo")
    scene = submit(ann, "{film}/scenes", "title=Diner")
    expect submit(ann, "{scene}/title", "title=Kitchen") == scene
    expect bo.get(film).contains("Kitchen") and bo.get(scene).contains("No axis yet")

    for path in ["{film}/scenes", "{scene}/title", "{scene}/delete"] {
      expect status_of(bo, path, "title=Mine") == 403
    }

    expect submit(ann, "{scene}/delete") == film
    expect ann.get(scene).status() == 404 and status_of(ann, "{scene}/delete") == 404
  })
}

test "deleting a production deletes its scenes, and no others" with scenarios {
  with_server(() => {
    ann = sign_up("ann")
    (film, short) = (submit(ann, "/productions", "title=A"), submit(ann, "/productions", "title=B"))
    _ = submit(ann, "{film}/scenes", "title=Diner")
    kept = submit(ann, "{short}/scenes", "title=Street")
    expect ann.get(kept.replace(short, film)).status() == 404

    _ = submit(ann, "{film}/delete")
    expect stored_rows("scenes").size == 1 and ann.get(kept).status() == 200
  })
}
