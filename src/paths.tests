import keys { FakeKeys }
import server/scenarios { Reply }
import ./scenes { columns_of, with_four_paths, with_server }

with scenarios
with Keys, KeyChecks = FakeKeys.with_keys([("DATABASE_URL", "".bytes)])

fn listed(page: Reply) -> List<Text> { columns_of(page, ["id", "size", "outcome"]) }

test "a path lists its own probes and no others, newest first" {
  with_server(() => {
    admin = with_four_paths()
    expect listed(admin.get("/paths/1/probes")) == ["1 1400 arrived"]
    expect listed(admin.get("/paths/2/probes")) == ["3 1450 vanished", "2 1300 arrived"]
    expect listed(admin.get("/paths/3/probes")) == ["4 1200 bounced"]
    expect listed(admin.get("/paths/4/probes")) == ["6 1350 vanished", "5 1200 arrived"]
    expect admin.get("/paths/2/probes").text_at("items.0.logged_at")
      == admin.get("/paths/2").text_at("last_probe_at")
  })
}

test "the last page of a path's probes doesn't run on into another path's" {
  with_server(() => {
    admin = with_four_paths()
    first = admin.get("/paths/2/probes?limit=1")
    expect listed(first) == ["3 1450 vanished"]
    expect listed(admin.get("/paths/2/probes?after={first.text_at("next")}")) == ["2 1300 arrived"]
  })
}
