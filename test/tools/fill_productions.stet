// Fills each production in the folder that DATA names with copies of its first scene, and leaves
// room for one more. Entering the largest production through its forms would take 700,000 requests.
import error
import server/rules
import server/saved_state
import /src/state { database }

fn main() {
  opened = database.open()
  operator = opened.operator()
  with saved_state.Store = take opened {
    for id in database.state().productions.all().keys() {
      keys = database.state().scenes.all().under(id).keys()
      for _ in keys.size..state.max_scenes - 1 {
        database.change(rules.no_caller(), (stored, tx) => {
          tx.act_for(operator, error.found(stored.productions.get(id)).supervisor)
          stored.scenes.insert((id, tx.new_id()), error.found(stored.scenes.get(keys[0])))
        })
      }
    }

    database.close()
  }
}
