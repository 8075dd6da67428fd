// Tests that find every route by themselves, including any that's added later.
import server/access_test { Customer }
import server/request_search
import server/scenarios
import server/scenarios { TestClient, anonymous, served_routes, wait }
import server/two_worlds
import ./elements
import ./helpers {
  add_crew, between, jpeg, log_in, new_film, send_photo, shot_address, sign_up, status_of, submit,
  two_hander, with_server,
}

// Adds a scene with a flagged cut, and returns the page of one of its shots. If a test below can't
// make a route work, send that route a form here.
fn fill_scene(owner: TestClient, film: Str, name: Str) -> Text {
  scene = two_hander(owner, film, "{name}+scene")
  _ = submit(owner, "{scene}/marks", "name={name}+double&x=1&y=1")
  _ = submit(owner, "{scene}/marks/delete", "name={name}+double&key={name}+double")
  _ = submit(owner, "{scene}/shots", "label={name}-1&x=0&y=100&end_x=50&end_y=100")
  _ = submit(owner, "{scene}/shots", "label={name}-2&x=0&y=-100&form_id={name}-form")
  _ = submit(owner, "{scene}/shots", "label={name}-3&x=0&y=0&position=1")
  _ = submit(owner, "{shot_address(owner, scene, "{name}-3")}/neutral")
  _ = submit(owner, "{shot_address(owner, scene, "{name}-3")}/delete")
  expect send_photo(owner, scene, jpeg("{name} plan")).status() == 303
  shot = shot_address(owner, scene, "{name}-2")
  seen = `{"label":"NAME-2","camera":{"start":{"x":0,"y":-100}}}`.replace("NAME", name)
  _ = submit(owner, shot, "label={name}-2&x=0&y=-70&seen={seen.percent_encode()}")
  _ = submit(owner, shot, "label={name}-2&x=0&y=-50&end_x=50&end_y=-50&position=2")
  _ = submit(owner, "{shot}/walks", "name=Rick&x=5&y=5")
  _ = submit(owner, "{shot}/walks/delete", "name=Rick&key=rick")
  _ = submit(owner, "{shot}/turn", "from=Ilsa&to=Rick")
  _ = submit(owner, "{shot}/turn/delete")
  _ = submit(owner, "{shot}/walks", "name=Rick&x=5&y=5")
  _ = submit(owner, "{shot}/turn", "from=Ilsa&to=Rick")
  expect owner.get(shot).status() == 200
  shot
}

// A supervisor with a production and a crew.
fn set_up_customer(name: Str) -> Customer {
  (owner, spare) = (sign_up(name), log_in(name))
  (grip, extra) = (sign_up("{name}-grip"), sign_up("{name}-extra"))
  film = submit(owner, "/productions", "title={name}+film&form_id={name}-form")
  _ = submit(owner, "{film}/scenes", "title={name}+insert&form_id={name}-form")
  _ = submit(owner, add_crew(owner, film, "{name}-grip"))
  _ = add_crew(owner, film, "{name}-grip")
  removal = add_crew(owner, film, "{name}-extra")
  _ = fill_scene(owner, film, name)
  Customer {
    people: [owner, grip],
    refused: [(grip, "POST /productions/:production/* except /productions/:production/leave")],
    leavers: [
      (spare, spare.new_request("POST", "/logout", "")),
      (extra, owner.new_request("POST", removal, "")),
    ],
  }
}

test "each route keeps productions apart" with scenarios {
  set_time_limit(5m)
  access_test.run(with_server, set_up_customer, [
    :shared("GET /style.css"),
    :shared("GET /live.js"),
    :shared_input("POST /productions/:production/crew", "name"),  // Anyone may be asked to join.
  ])
}

// A route's path, with the ids of the production, scene and shot in the address `shot`.
fn path_for(pattern: Str, shot: Str) -> Text {
  pattern
    .replace(":production", between(shot, "/productions/", "/"))
    .replace(":scene", between(shot, "/scenes/", "/"))
    .replace(":shot", between(shot, "/shots/", "/"))
}

// privacy.stet proves this of the functions that it lists. This asks the routes themselves.
test "every route under a production gives an outsider the 404 of one that doesn't exist"
    with scenarios {
  with_server(() => {
    (ann, bo, _) = (sign_up("ann"), sign_up("bo"), sign_up("cy"))
    film = new_film(ann)
    _ = submit(ann, add_crew(ann, film, "bo"))
    shot = fill_scene(ann, film, "ann")
    removal = add_crew(ann, film, "cy")
    missing = bo.get("/productions/none")
    expect missing.status() == 404

    routes = served_routes().filter(((_, pattern)) => pattern.contains(":production"))
    expect routes.size >= 20
    for (method, pattern) in routes {
      path = path_for(pattern, shot).replace(":member", between(removal, "/crew/", "/"))
      reply = if method == "GET" {
        bo.get(path)
      } else if path.strip_suffix("/photo") is some(scene) {
        send_photo(bo, scene, jpeg("mine"))
      } else {
        bo.call(method, path, "title=Mine&name=Rick&label=A&x=1&y=1&from=Rick&to=Ilsa", :form)
      }

      expect (pattern, reply.status(), reply.body) == (pattern, 404, missing.body)
    }
  })
}

type Ending = logging_out | thirty_days | twenty_newer_logins

// A script would take a redirect for an empty sheet. This knows a sheet by what it sends.
test "however a login ends, every sheet is refused, and all else leads to the login page"
    with scenarios {
  with_server(() => {
    ann = sign_up("ann")
    shot = fill_scene(ann, new_film(ann), "ann")
    paths = served_routes()
      .filter(((method, pattern)) => method == "GET" and (pattern == "/" or pattern.contains(":")))
      .map(((_, pattern)) => path_for(pattern, shot))
    sheets =
      paths.filter(path => ann.stream(path).response.header("content-type").starts_with("text/csv"))
    expect sheets.size >= 2

    match each(Ending.all) {
      :logging_out => _ = submit(ann, "/logout")
      :thirty_days => {
        wait(29 * 24h + 23h)
        expect ann.get("/").status() == 200
        wait(1h)
      }
      :twenty_newer_logins => for _ in 0..20 {
        wait(1h)
        _ = log_in("ann")
      }
    }

    for path in paths {
      reply = ann.get(path)
      expect (path, reply.status()) == (path, if sheets.has(path) { 401 } else { 303 })
      way_in = if sheets.has(path) {
        elements.parse(reply.body).one("a").get("href")
      } else {
        reply.header("location")
      }

      expect way_in == "/login"
    }
  })
}

// This fails if a generated request breaks a rule in state.stet, causes a panic or gets a 500.
test "no sequence of requests breaks a rule" (seed: request_search.Seed) with scenarios {
  set_time_limit(120s)
  request_search.run(with_server, seed, set_up_customer)
}

test "nobody else can tell that Ann has started a production, or added a shot" with scenarios {
  set_time_limit(5m)
  two_worlds.run(with_server, worlds => {
    (ann, bo) = (sign_up("ann"), set_up_customer("bo").people[0])
    shot = fill_scene(ann, new_film(ann), "ann")
    _ = worlds.secretly(owner: ann, outsiders: [bo, anonymous()], () => {
      _ = submit(ann, "/productions", "title=Vertigo")
      ann.post(shot.cut_last('/').0, "label=Secret&x=0&y=0", :form)
    })

    expect status_of(bo, shot, "label=Mine&x=0&y=0") == 404
  })
}

test "the crew of one of Ann's productions can't tell what's in another that they were taken off"
    with scenarios {
  set_time_limit(5m)
  two_worlds.run(with_server, worlds => {
    (ann, bo, _) = (sign_up("ann"), sign_up("bo"), sign_up("cy"))
    (open, closed) =
      (submit(ann, "/productions", "title=Rope"), submit(ann, "/productions", "title=Vertigo"))
    _ = fill_scene(ann, open, "open")
    _ = add_crew(ann, open, "bo")
    _ = submit(ann, add_crew(ann, closed, "bo"))
    scene = two_hander(ann, closed)
    _ = worlds.secretly(owner: ann, outsiders: [bo], () => {
      _ = submit(ann, "{closed}/title", "title=Psycho")
      _ = add_crew(ann, closed, "cy")
      _ = send_photo(ann, scene, jpeg("secret plan"))
      _ = fill_scene(ann, closed, "secret")
      ann.post("{closed}/scenes", "title=Shower", :form)
    })
  })
}
