import server/scenarios { kill, start, stored_rows }
import ./helpers { sign_up, status_of, submit, with_server }

test "a production needs a title, and survives a crash" with scenarios {
  with_server(() => {
    ann = sign_up("ann")
    expect status_of(ann, "/productions", "title=+") == 400
    _ = submit(ann, "/productions", "title=Rope")
    kill()
    start([])
    expect stored_rows("productions").size == 1
  })
}
