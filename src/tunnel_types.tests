import keys { FakeKeys }
import server/scenarios { anonymous }
import ./scenes { declare, log_in, with_server }

with scenarios

// The test database accepts any client, so its password is empty.
with Keys, KeyChecks = FakeKeys.with_keys([("DATABASE_URL", "".bytes)])

test "an engineer declares a tunnel type once" {
  with_server(() => {
    admin = log_in("admin")
    expect declare(anonymous(), "gre", 24).status() == 401
    expect declare(admin, "gre", 24).body == `{"name":"gre","overhead":24}`
    expect declare(admin, "gre", 28).status() == 409
    expect declare(admin, "plain", 0).status() == 201
  })
}

test "a tunnel type needs a usable name and a whole, non-negative overhead" {
  with_server(() => {
    admin = log_in("admin")
    for name in ["", "gre:24", "a b", "..", "a/b", "é"] {
      expect declare(admin, name, 24).status() == 400
    }

    for overhead in ["-1", "1.5", `"24"`, "null", "99999999999999999999"] {
      body = `{"name":"gre","overhead":` + overhead + "}"
      expect admin.post("/tunnel-types", body).status() == 400
    }
  })
}
