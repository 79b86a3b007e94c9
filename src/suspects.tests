import keys { FakeKeys }
import server/scenarios { TestClient, anonymous }
import ./scenes { add_agent, probe, with_core_stack, with_four_paths, with_server }

with scenarios
with Keys, KeyChecks = FakeKeys.with_keys([("DATABASE_URL", "".bytes)])

// Returns the sheet's rows, without its header.
fn exported(engineer: TestClient, query: Str) -> List<List<Text>> {
  copy csv.rows(engineer.get("/suspects.csv?{query}").body, ',')[1..]
}

fn exported_ids(engineer: TestClient, query: Str) -> List<Text> {
  exported(engineer, query).map(row => copy row[0])
}

test "the sheet has the suspect paths, black holes first" {
  with_server(() => {
    admin = with_four_paths()
    expect admin.get("/suspects.csv").header("content-disposition").contains("suspects.csv")
    expect anonymous().get("/suspects.csv").status() == 401

    expect exported(admin, "").map(row => row[..11].join("|")) == [
      "2|ams|edge1||backup|black_hole|1476|1300|1300||1450",
      "4|fra|edge2|lhr|core|black_hole|1400|1200|1200||1350",
      "3|fra|edge2||core|nothing_arrived|1400|||1200|",
    ]
  })
}

test "the sheet takes the list's filters, and never has a healthy path" {
  with_server(() => {
    admin = with_four_paths()
    expect exported_ids(admin, "site=fra&status=black_hole") == ["4"]
    expect exported_ids(admin, "stack=core&sort=id") == ["3", "4"]
    expect exported_ids(admin, "status=healthy").is_empty()
  })
}

test "an agent can't put a formula or a row of its own in the sheet" {
  with_server(() => {
    admin = with_core_stack()
    _ = probe(add_agent(admin, "edge1", "ams"), 1300, "vanished", target: "=1+1,\"x\"\r\n9")
    expect exported(admin, "").map(row => copy row[3]) == ["'=1+1,\"x\"\r\n9"]
  })
}
