import keys { FakeKeys }
import server/scenarios { TestClient, anonymous }
import ./scenes {
  add_agent, define, found, log_in, open_retests, probe, skip_to, with_core_stack, with_four_paths,
  with_server,
}

with scenarios
with Keys, KeyChecks = FakeKeys.with_keys([("DATABASE_URL", "".bytes)])

// Returns the sheet's rows, without its header.
fn exported(engineer: TestClient, query: Str) -> List<List<Text>> {
  copy csv.rows(engineer.get("/suspects.csv?{query}").body, ',')[1..]
}

fn exported_ids(engineer: TestClient, query: Str) -> List<Text> {
  exported(engineer, query).map(row => copy row[0])
}

test "the sheet has the suspect paths, black holes first" {
  with_server(() => {
    admin = with_four_paths()
    expect admin.get("/suspects.csv").header("content-disposition").contains("suspects.csv")
    expect anonymous().get("/suspects.csv").status() == 401

    expect exported(admin, "").map(row => row[..11].join("|")) == [
      "2|ams|edge1||backup|black_hole|1476|1300|1300||1450",
      "4|fra|edge2|lhr|core|black_hole|1400|1200|1200||1350",
      "3|fra|edge2||core|nothing_arrived|1400|||1200|",
    ]
  })
}

test "each column has what its heading says, for a stale path and a fresh one" {
  with_server(() => {
    agent = add_agent(with_core_stack(), "edge1", "ams")

    // No two columns of the stale path are alike, and its stack's MTU isn't its inferred one.
    for size in [1100, 1200] { _ = probe(agent, size, "arrived", target: "fra") }
    _ = probe(agent, 1390, "bounced", target: "fra")
    for size in [1300, 1350] { _ = probe(agent, size, "vanished", target: "fra") }
    skip_to("2027-03-03T03:00:00Z")

    // The fresh path's inferred MTU isn't its largest arrival.
    _ = probe(agent, 1250, "arrived", target: "lhr")
    _ = probe(agent, 1450, "vanished", target: "lhr")

    admin = log_in("admin")
    _ = open_retests(admin, [1])
    times = [1, 2].map(id => admin.get("/paths/{id}").text_at("last_probe_at"))
    expect times[0].starts_with("2027-03-01T09:") and times[1].starts_with("2027-03-03T03:")
    expect csv.rows(admin.get("/suspects.csv").body, ',').map(row => row.join("|")) == [
      "path_id|site|host|target|stack|status|stack_mtu|inferred_mtu|"
        + "largest_arrived|smallest_bounced|smallest_vanished|last_probe_at|is_stale|retest",
      "1|ams|edge1|fra|core|black_hole|1400|1200|1200|1390|1300|{times[0]}|true|CHG-1",
      "2|ams|edge1|lhr|core|black_hole|1400|1400|1250||1450|{times[1]}|false|",
    ]
    expect exported_ids(admin, "is_stale=true") == ["1"]
    expect exported_ids(admin, "is_stale=false") == ["2"]
  })
}

test "the sheet takes the list's filters, and never has a healthy path" {
  with_server(() => {
    admin = with_four_paths()
    expect exported_ids(admin, "site=fra&status=black_hole") == ["4"]
    expect exported_ids(admin, "stack=core&sort=id") == ["3", "4"]
    expect exported_ids(admin, "status=healthy").is_empty()
  })
}

test "a site or a stack matches only in its own case, in the list and on the sheet" {
  with_server(() => {
    admin = with_core_stack()
    agent = add_agent(admin, "edge1", "ams")
    for target in ["a", "b"] { _ = probe(agent, 1300, "vanished", target: target) }
    expect found(admin, "site=ams") == [1, 2] and exported_ids(admin, "site=ams") == ["1", "2"]

    header = csv.rows(admin.get("/suspects.csv").body, ',')[0]
    for query in ["site=AMS", "stack=Core"] {
      expect found(admin, query).is_empty()
      expect csv.rows(admin.get("/suspects.csv?{query}").body, ',') == [header]
    }
  })
}

test "an agent can't put a formula or a row of its own in the sheet" {
  with_server(() => {
    admin = with_core_stack()
    _ = probe(add_agent(admin, "edge1", "ams"), 1300, "vanished", target: "=1+1,\"x\"\r\n9")
    expect exported(admin, "").map(row => copy row[3]) == ["'=1+1,\"x\"\r\n9"]
  })
}

test "a host and a target are exported as they're written, and a site or a stack is still marked" {
  with_server(() => {
    admin = log_in("admin")
    _ = define(admin, "1E5", 1500, [])
    agent = add_agent(admin, "10.1.1.1", "007")
    targets = ["10.0.0.1", "192.168.100.200", "10.0.0.0/24", "10.0.0.1:4500", "2001:db8::1", "007"]
    for target in targets {
      _ = probe(agent, 1300, "vanished", stack: "1E5", target: target)
    }

    expect exported(admin, "sort=id").map(row => row[1..5].join("|"))
      == targets.map(target => "'007|10.1.1.1|{target}|'1E5")
  })
}

test "a host or a target that could run as a formula is marked" {
  with_server(() => {
    admin = with_core_stack()
    agent = add_agent(admin, "=host", "ams")

    // The last two look like a phone number and a range, but a spreadsheet would do the sum.
    targets = ["=1+1", "@SUM(A1)", "-cmd|x", "+A1", "\tx", "+1-555-0100", "-1-2"]
    for target in targets { _ = probe(agent, 1300, "vanished", target: target) }
    expect exported(admin, "sort=id").map(row => row[2..4].join(" "))
      == targets.map(target => "'=host '{target}")
  })
}

// What formulas and addresses are made of.
table Piece | text: Str {
  equals    | "="
  at_sign   | "@"
  plus      | "+"
  minus     | "-"
  cell      | "A1"
  number    | "10"
  dot       | "."
  colon     | ":"
  slash     | "/"
  quote     | "\""
  comma     | ","
  semicolon | ";"
  new_line  | "\n"
}

type Spelling = List<Piece> where 1 <= it.size <= 6

// Whether it starts as a formula does, and isn't just a number with a sign.
fn could_run(cell: Str) -> Bool {
  match cell.get(0) else return false {
    '=' | '@' => true
    '+' | '-' => cell[1..].bytes.any(byte => not (byte.is_digit() or byte is '.' | ','))
    else => false
  }
}

test "no name runs as a formula, and an address is never marked" (spelling: Spelling) {
  set_time_limit(5m)
  name = spelling.map(piece => piece.text).join("") + "1"
  with_server(() => {
    admin = with_core_stack()
    _ = probe(add_agent(admin, name, name), 1300, "vanished", target: name)
    _ = open_retests(admin, [1], name)
    row = exported(admin, "")[0]
    expect csv.unescape_formula(row[13]) == name
    expect row[1..4].all(cell => csv.unescape_formula(cell) == name)

    // A spreadsheet that's set to another separator splits the cells differently.
    for cell in row { expect not cell.split_in(ascii_set(",;\n")).any(could_run) }
    if spelling.all(piece => piece is :cell | :number | :dot | :colon | :slash) {
      expect row[2] == name and row[3] == name and row[13] == name
    }
  })
}
