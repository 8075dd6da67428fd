import server/scenarios { kill, start, stored_rows }
import ./helpers { sign_up, status_of, submit, with_server }

test "a production needs a title, and survives a crash" with scenarios {
  with_server(() => {
    ann = sign_up("ann")
    expect status_of(ann, "/productions", "title=+") == 400
    film = submit(ann, "/productions", "title=Rope")
    kill()
    start([])
    expect stored_rows("productions").size == 1
    expect ann.get("/").contains("'{film}'>Rope<")
  })
}

test "only its supervisor can rename or delete a production" with scenarios {
  with_server(() => {
    (ann, bo) = (sign_up("ann"), sign_up("bo"))
    film = submit(ann, "/productions", "title=Rope")
    expect bo.get(film).status() == 404
    expect status_of(bo, "{film}/title", "title=Mine") == 404
    expect status_of(bo, "{film}/delete") == 404

    expect submit(ann, "{film}/title", "title=<i>Vertigo") == film
    expect ann.get(film).body.contains("<h1>&lt;i&gt;Vertigo</h1>")
    expect submit(ann, "{film}/delete") == "/"
    expect ann.get(film).status() == 404
  })
}
