// Tests that find every route by themselves, including any that's added later.
import server/access_test { Customer }
import server/request_search
import server/scenarios
import server/scenarios { anonymous }
import server/two_worlds
import ./helpers { add_crew, log_in, sign_up, submit, two_hander, with_server }

// A supervisor with a production and a crew. If a test can't make a route work, send it a form
// here.
fn set_up_customer(name: Str) -> Customer {
  (owner, spare) = (sign_up(name), log_in(name))
  (grip, extra) = (sign_up("{name}-grip"), sign_up("{name}-extra"))
  film = submit(owner, "/productions", "title={name}+film")
  _ = submit(owner, add_crew(owner, film, "{name}-grip"))
  _ = add_crew(owner, film, "{name}-grip")
  removal = add_crew(owner, film, "{name}-extra")
  scene = two_hander(owner, film, "{name}+scene")
  _ = submit(owner, "{scene}/marks", "name={name}+double&x=1&y=1")
  _ = submit(owner, "{scene}/marks/delete", "name={name}+double")
  for y in [100, -100] {
    _ = submit(owner, "{scene}/shots", "label={name}+shot&x=0&y={y}")
  }

  Customer {
    people: [owner, grip],
    refused: [(grip, "POST /productions/:production/* except /productions/:production/leave")],
    leavers: [
      (spare, spare.new_request("POST", "/logout", "")),
      (extra, owner.new_request("POST", removal, "")),
    ],
  }
}

test "each route keeps productions apart" with scenarios {
  set_time_limit(5m)
  access_test.run(with_server, set_up_customer, [
    :shared("GET /style.css"),
    :shared_input("POST /productions/:production/crew", "name"),  // Anyone may be asked to join.
  ])
}

// This fails if a generated request breaks a rule in state.stet, causes a panic or gets a 500.
test "no sequence of requests breaks a rule" (seed: request_search.Seed) with scenarios {
  request_search.run(with_server, seed, set_up_customer)
}

test "nobody else can tell that Ann has started a production" with scenarios {
  two_worlds.run(with_server, worlds => {
    (ann, bo) = (set_up_customer("ann").people[0], set_up_customer("bo").people[0])
    _ = worlds.secretly(
      owner: ann,
      outsiders: [bo, anonymous()],
      () => ann.post("/productions", "title=Vertigo", :form),
    )
  })
}
