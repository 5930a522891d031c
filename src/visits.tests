import server/scenarios { anonymous, kill, send_sigterm, set_disk_fault, start, wait }
import ./samples { page }
import ./scenes { owner, publish, with_server }

with scenarios

fn visits_to_first() -> Int { owner().get("/popular").int_at("addresses.0.visits") }

test "files and counterparts are counted, and addresses that don't exist aren't" {
  with_server(() => {
    publish(owner(), "1", [page("old", "old"), page("p", "p")])
    publish(owner(), "2", [page("p", "p")])
    for path in [
      "/docs/1/old", "/counterpart/1/old", "/go/1/old", "/docs/latest/old", "/docs/2/p",
      "/docs/1/x",
    ] {
      _ = anonymous().get(path)
    }

    _ = anonymous().get("/docs/latest/p")  // This is counted if its redirect is followed.
    wait(6s)
    expect owner().get("/popular").json_at("addresses")
      == `[{"release":"1","path":"old","visits":4},{"release":"2","path":"p","visits":1}]`
    expect anonymous().get("/popular").status() == 401
  })
}

test "readers who come at once are all counted, even while the counts are saved" {
  with_server(() => {
    publish(owner(), "1", [page("p", "p")])
    simulate(only: [], () => {
      _ = tasks.map_index(6, i => {
        wait(5s * (i % 2))
        expect anonymous().get("/docs/1/p").body == "p"
      })
    })

    wait(6s)
    expect visits_to_first() == 6
  })
}

test "counts outlast a full disk, a shutdown and a crash" {
  with_server(() => {
    publish(owner(), "1", [page("p", "p")])
    set_disk_fault(:full)
    expect anonymous().get("/docs/1/p").body == "p"
    wait(6s)
    set_disk_fault(:ok)
    wait(20s)
    kill()
    start([])
    expect visits_to_first() == 1

    _ = anonymous().get("/docs/1/p")
    send_sigterm()
    start([])
    expect visits_to_first() == 2
  })
}

test "whatever fails as the counts are saved, no visit is counted twice" {
  set_time_limit(120s)
  with_server(() => {
    publish(owner(), "1", [page("p", "p")])
    for _ in 0..2 {
      wait(6s)
      _ = anonymous().get("/docs/1/p")
    }

    simulate(() => wait(6s))
    wait(20s)
    expect visits_to_first() is 1 | 2  // A crash loses the second.
  })
}

test "a visit whose save may have worked isn't saved again" {
  with_server(() => {
    publish(owner(), "1", [page("p", "p")])
    _ = anonymous().get("/docs/1/p")
    wait(6s)
    _ = anonymous().get("/docs/1/p")
    set_disk_fault(:error)  // The sync fails, and the store later undoes that save.
    wait(6s)
    set_disk_fault(:ok)
    wait(60s)
    expect visits_to_first() == 1

    _ = anonymous().get("/docs/1/p")
    wait(6s)
    expect visits_to_first() == 2
  })
}
