// No route should be able to break the database's rules, so these send it statements of their own.
import keys { FakeKeys }
import server/db { Db }
import server/scenarios
import server/test_db
import ./inference { Status }
import ./scenes { add_agent, probe, with_core_stack, with_server }

with scenarios
with Keys, KeyChecks = FakeKeys.with_keys([("DATABASE_URL", "".bytes)])

test "the database refuses any status but the one that a path's evidence gives" {
  with_server(() => {
    agent = add_agent(with_core_stack(), "edge1", "ams")
    paths: [(Str, Status, [(Int, Str)])] = [
      ("a", :nothing_arrived, [(1300, "vanished")]),
      ("b", :healthy, [(1200, "arrived"), (1201, "bounced")]),
      ("c", :black_hole, [(1200, "arrived"), (1201, "vanished")]),
      ("d", :inconsistent, [(1200, "arrived"), (1200, "vanished")]),
      ("e", :inconsistent, [(1200, "arrived"), (1200, "bounced")]),
    ]
    with db.Pool = db.new_pool(), Db = test_db.of_scene() {
      for (target, right, probes) in paths {
        for (size, outcome) in probes { _ = probe(agent, size, outcome, target: target) }
        expect db.execute("update path set status = {right} where target = {target}") == 1
        for wrong in Status.all.filter(status => status != right) {
          expect db.execute("update path set status = {wrong} where target = {target}") fails
        }
      }
    }
  })
}
