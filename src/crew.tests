import server/scenarios
import ./helpers { add_crew, sign_up, status_of, submit, with_server }

test "the crew can see a production, and can't change it" with scenarios {
  with_server(() => {
    (ann, bo, _) = (sign_up("ann"), sign_up("bo"), sign_up("cy"))
    film = submit(ann, "/productions", "title=Rope")
    removal = add_crew(ann, film, "BO")
    expect bo.get("/").contains("Rope")
    expect bo.get(film).contains("Rope") and not bo.get(film).contains("Rename")

    for path in ["{film}/title", "{film}/delete", "{film}/crew", removal] {
      expect status_of(bo, path, "title=Mine&name=cy") == 403
    }
  })
}

test "someone who leaves or is removed can't see the production" with scenarios {
  with_server(() => {
    (ann, bo) = (sign_up("ann"), sign_up("bo"))
    film = submit(ann, "/productions", "title=Rope")
    removal = add_crew(ann, film, "bo")
    _ = match each("removed", "leaves", "deleted") {
      "removed" => submit(ann, removal)
      "leaves" => submit(bo, "{film}/leave")
      else => submit(ann, "{film}/delete")
    }

    expect bo.get(film).status() == 404
    expect bo.get("/").status() == 200 and not bo.get("/").contains("Rope")
  })
}

test "only another member can be added to the crew" with scenarios {
  with_server(() => {
    ann = sign_up("ann")
    film = submit(ann, "/productions", "title=Rope")
    expect status_of(ann, "{film}/crew", "name=nobody") == 400
    expect status_of(ann, "{film}/crew", "name=ann") == 409
  })
}
