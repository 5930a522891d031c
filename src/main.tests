// Tests of the server as a whole.
import server/access_test { Customer }
import server/request_search
import server/scenarios
import ./samples { manifest_json, page }
import ./scenes { member, publish, with_server }

with scenarios

fn set_up(name: Str) -> Customer {
  (maintainer, volunteer) = (member(name, "maintainer"), member("{name}2", "volunteer"))
  _ = volunteer.put("/drafts/1.0", manifest_json([page("a.html", "a"), page("b.html", "b")]))
  _ = volunteer.call_with_bytes("PUT", "/drafts/1.0/files/a.html", "a")
  publish(maintainer, "0.{name.bytes.sum(byte => Int(byte))}", [page("a.html", "old")])
  Customer { people: [maintainer, volunteer] }
}

// This sends thousands of generated requests, and fails if one breaks a rule in state.stet, causes
// a panic or gets a 500.
test "no sequence of requests breaks a rule" (seed: request_search.Seed) {
  request_search.run(with_server, seed, set_up)
}
