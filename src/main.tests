// The server as a whole. Each other subject has a .tests file of its own, and helpers.tests has
// what they share.
import server/scenarios
import ./helpers { get, with_server }

with scenarios

test "a new bench has no traces, and a wrong address gets a page" {
  with_server(() => {
    expect get("/").body.contains("There are no traces here.")
    missing = get("/nowhere")
    expect missing.status() == 404 and missing.header("content-type").starts_with("text/html")
  })
}
