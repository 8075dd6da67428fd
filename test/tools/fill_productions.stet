// Fills each production in the folder that DATA names with copies of its first scene, and leaves
// room for one more. Entering the largest production through its forms would take 700,000 requests.
import error
import server/private_rows { Private }
import server/rules
import server/saved_state
import /src/access
import /src/state { database }

fn main() {
  opened = database.open()
  operator = opened.operator()
  with saved_state.Store = take opened {
    for id in database.state().productions.all().keys() {
      keys = database.state().scenes.all().under(id).keys()
      for _ in keys.size..state.max_scenes - 1 {
        database.change(rules.no_caller(), (stored, tx) => {
          tx.act_for(operator, error.found(stored.productions.get(id)).supervisor)
          first = access.supervisor_for(stored, tx, id).scene(stored, keys[0].1)
          stored.scenes.insert((id, tx.new_id()), Private(id, first))
        })
      }
    }

    database.close()
  }
}
