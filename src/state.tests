// These tests break each rule in `State.rules` on purpose. The routes never do, so nothing else
// would notice if a rule were weakened or removed.

// Whether the rules let `user_id` make this edit, when Ann supervises "film" and Bo is its crew,
// and Cy supervises "empty".
fn is_allowed(user_id: Str, make_edit: fn(edit State)) -> Bool {
  var before = State {}
  put_production(edit before, "film", "ann")
  put_production(edit before, "empty", "cy")
  put_crew(edit before, "bo")
  put_scene(edit before, "first")
  before.receipts.put(("ann", "sent"), "first")
  var after = copy before, tx = saved_state.fake_tx(user_id, Moment.epoch())
  make_edit(edit after)
  saved_state.run_rules(before, after, edit tx)
  tx.broken_rule is none
}

fn put_production(edit state: State, id: Str, supervisor: Str) {
  state.productions.put(id, Production { supervisor, title: Private<Title>(id, "A film") })
}

test "only its supervisor changes a production" {
  expect is_allowed("ann", state => state.remove_production("film"))
  expect is_allowed("bo", state => put_production(edit state, "short", "bo"))
  expect not is_allowed("bo", state => state.remove_production("film"))
  expect not is_allowed("bo", state => state.productions.remove("empty"))
  expect is_allowed("cy", state => state.productions.remove("empty"))
  expect not is_allowed("bo", state => put_production(edit state, "short", "ann"))
  expect not is_allowed(each("ann", "bo"), state => put_production(edit state, "film", "bo"))
}

test "a supervisor has at most 100 productions" {
  expect is_allowed("ann", state => for i in 1..100 { put_production(edit state, "{i}", "ann") })
  expect not is_allowed(
    "ann",
    state => for i in 0..100 { put_production(edit state, "{i}", "ann") },
  )
}

fn put_crew(edit state: State, member: Str) {
  state.crew.put(("film", member), Private<Text>("film", member))
}

test "the supervisor chooses the crew, who may only leave" {
  expect is_allowed("ann", state => put_crew(edit state, "cy"))
  expect is_allowed(each("ann", "bo"), state => state.crew.remove(("film", "bo")))
  expect not is_allowed(each("bo", "cy"), state => put_crew(edit state, "cy"))
  expect not is_allowed("cy", state => state.crew.remove(("film", "bo")))
}

test "a crew has at most 1,000 people" {
  expect is_allowed("ann", state => for i in 1..1_000 { put_crew(edit state, "{i}") })
  expect not is_allowed("ann", state => for i in 0..1_000 { put_crew(edit state, "{i}") })
}

fn put_scene(edit state: State, id: Str) {
  state.scenes.put(("film", id), Private("film", Scene { title: "Street", diagram: Diagram() }))
}

test "only the supervisor changes a scene" {
  user = each("ann", "bo", "cy", "")
  expect is_allowed(user, state => put_scene(edit state, "new")) == (user == "ann")
  expect is_allowed(user, state => state.scenes.remove(("film", "first"))) == (user == "ann")
}

test "a production has at most 1,000 scenes" {
  expect is_allowed("ann", state => for i in 1..1_000 { put_scene(edit state, "{i}") })
  expect not is_allowed("ann", state => for i in 0..1_000 { put_scene(edit state, "{i}") })
}

test "each edit to a scene raises its revision" {
  revision = each(-1, 0, 1)
  edited = Private("film", Scene { title: "Alley", diagram: Diagram(), revision })
  expect is_allowed("ann", state => state.scenes.put(("film", "first"), edited)) == (revision == 1)
}

test "a row is owned by the production that it's under" {
  production = Production { supervisor: "ann", title: Private<Title>("other", "A film") }
  scene = Private("other", Scene { title: "Alley", diagram: Diagram() })
  expect not is_allowed("ann", state => state.productions.put("film", production))
  expect not is_allowed(
    "ann",
    state => state.crew.put(("film", "cy"), Private<Text>("other", "cy")),
  )
  expect not is_allowed("ann", state => state.scenes.put(("film", "first"), scene))
}

test "no crew or scene outlasts its production" {
  (keeps_crew, keeps_scene) = (each(false, true), each(false, true))
  allowed = is_allowed("ann", state => {
    state.productions.remove("film")
    if not keeps_crew { state.crew.remove(("film", "bo")) }
    if not keeps_scene { state.scenes.remove(("film", "first")) }
  })

  expect allowed == not (keeps_crew or keeps_scene)
}

test "a receipt is its sender's, and is kept for good" {
  user = each("ann", "bo")
  expect is_allowed(user, state => state.receipts.put(("ann", "new"), "id")) == (user == "ann")
  expect not is_allowed(user, state => state.receipts.put(("ann", "sent"), "other"))
  expect not is_allowed(user, state => state.receipts.remove(("ann", "sent")))
}
