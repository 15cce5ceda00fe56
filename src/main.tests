// These tests run the real server on a simulated network, disk and clock.
import server/scenarios { Reply, anonymous }

with scenarios

fn with_server(scene: fn()) { scenarios.run(main, scene) }

fn get(path: Str) -> Reply { anonymous().get(path) }

test "a new bench has no traces, and a wrong address gets a page" {
  with_server(() => {
    expect get("/").body.contains("There are no traces here.")
    missing = get("/nowhere")
    expect missing.status() == 404 and missing.header("content-type").starts_with("text/html")
  })
}
