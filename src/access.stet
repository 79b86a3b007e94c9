// Who is calling, and which rows they may reach. A statement takes each table from one of these
// functions, so a handler has to show its caller to get at any row.
import error
import sql
import server/api_keys_sql
import server/auth
import server/db { Tx }
import server/http { SignedIn, Staff }
import server/jobs_sql
import server/members
import server/members_sql
import server/row_ids
import server/tables

// ## Callers

pub const accounts = members_sql.Accounts {
  options: members.Options { idle_timeout: 12h, record_devices: true },
}

// Someone with a session. Engineers are one team, and share every definition and path.
pub type Engineer = SignedIn<Text>

// Fails with 401 if they've just been removed.
pub fn name_of(edit tx: Tx, engineer: Engineer) -> Text {
  tx.one<Text>("select name from {members_sql.member_names()} member where id = {engineer.id}")
    else fail error.new(401)
}

// An engineer who also invites and removes the others, and can remove earlier admins.
pub type Admin = Staff<Text>
pub const admin_role = 1  // the lowest that an admin has

// An agent with a live key.
pub check ProbeAgent { pub readonly id: Int }

// Fails with 401 for anyone else. Revoking the key waits for the request's transaction.
pub fn probe_agent(edit tx: Tx, caller: SignedIn<Text>) -> ProbeAgent {
  agent_with(api_keys_sql.lock_device(edit tx, caller))
}

// The same, for a route that saves nothing.
pub fn reading_agent(caller: SignedIn<Text>) -> ProbeAgent {
  agent_with(api_keys_sql.device_of(caller))
}

fn agent_with(device_id: Str) -> ProbeAgent {
  ProbeAgent { id: device_id.to_int() else panic("a key's device is always an agent's id") }
}

// An agent's key is refused by every route that doesn't list its kind in `caller_kinds`.
pub fn sign_in(request: http.SignInRequest) -> auth.SignIn<Text> {
  by_session = members_sql.identify_caller(request, accounts)
  if by_session is not :unknown { return by_session }
  api_keys_sql.by_api_key(request.bearer(), members_sql.account_of)
}

// ## Tables

pub type TunnelTypes {}

TunnelTypes is tables.Shared {
  name = "tunnel_type"
  fixed = ["name"]
}

pub TunnelTypes is row_ids.Table {
  fn column() -> row_ids.Column { TunnelTypes.whole().ids_in("name") }
}

pub fn tunnel_types(_: Engineer) -> sql.Writable<TunnelTypes, sql.Everyone> { TunnelTypes.rows() }

pub type Stacks {}

Stacks is tables.Shared {
  name = "stack"
  fixed = ["name"]
}

pub Stacks is row_ids.Table {
  fn column() -> row_ids.Column { Stacks.whole().ids_in("name") }
}

pub fn stacks(_: Engineer) -> sql.Writable<Stacks, sql.Everyone> { Stacks.rows() }

pub type Layers {}
Layers is tables.Shared { name = "layer" }

pub fn layers(_: Engineer) -> sql.Writable<Layers, sql.Everyone> { Layers.rows() }

pub type Agents {}
Agents is tables.Shared { name = "agent" }

pub Agents is row_ids.Table {
  Key = Int
  fn column() -> row_ids.Column { Agents.whole().ids_in("id") }
}

pub fn agents(_: Engineer) -> sql.Writable<Agents, sql.Everyone> { Agents.rows() }

pub type Paths {}

Paths is tables.Shared {
  name = "path"
  fixed = ["agent_id", "stack", "target"]
}

pub fn paths(_: Engineer) -> sql.Rows<Paths> { Paths.rows().read_only() }

pub type Probes {}
Probes is tables.Shared { name = "probe" }

pub fn probes(_: Engineer) -> sql.Rows<Probes> { Probes.rows().read_only() }

pub type Retests {}

Retests is tables.Shared {
  name = "retest"
  fixed = [
    "path_id", "agent_id", "place_in_queue", "stack", "stack_mtu", "reason", "opened_by",
    "opened_at", "last_earlier_probe", "before_status", "before_mtu",
  ]
}

pub Retests is row_ids.Table {
  Key = Int
  fn column() -> row_ids.Column { Retests.whole().ids_in("id") }
}

pub fn retests(_: Engineer) -> sql.Writable<Retests, sql.Everyone> { Retests.rows() }

// ## What an agent reaches
// It may read the stacks, and write only its own paths, their probes and their open retests.

pub fn ProbeAgent.stacks(self) -> sql.Rows<Stacks> { Stacks.rows().read_only() }

pub fn ProbeAgent.paths(self) -> sql.Writable<Paths, sql.Everyone> {
  Paths.rows().restrict_to("agent_id = {@id}")
}

pub fn ProbeAgent.probes(self) -> sql.Writable<Probes, sql.Everyone> {
  Probes.rows().restrict_to("exists (select 1 from {@paths()} where path.id = probe.path_id)")
}

pub fn ProbeAgent.open_retests(self) -> sql.Writable<Retests, sql.Everyone> {
  Retests.rows().restrict_to("agent_id = {@id}").where("state = 'open'")
}

// ## What the nightly pass reaches
// It has no caller, so package.stet lets only nightly.stet use these.

pub fn next_passes() -> jobs_sql.Times<Paths, tables.Nobody> {
  jobs_sql.times(Paths.whole(), "review_at", key: "id")
}

pub fn paths_for_pass() -> sql.Writable<Paths, sql.Everyone> { Paths.rows() }

pub fn stacks_for_pass() -> sql.Rows<Stacks> { Stacks.rows().read_only() }

// ## What a login reaches
// It has no session yet, so package.stet lets only origins.stet use these.

pub type LoginTurns {}

LoginTurns is tables.Shared {
  name = "login_turn"
  fixed = ["member_id", "address", "user_agent", "starts_at"]
}

pub fn login_turns() -> sql.Writable<LoginTurns, sql.Everyone> { LoginTurns.rows() }

pub fn own_login_turns(engineer: Engineer) -> sql.Rows<LoginTurns> {
  LoginTurns.rows().where("member_id = {engineer.id}").read_only()
}

// ## What adding an admin reaches
// That has no caller either, so package.stet lets only admins.stet use it.

pub type AdminRoles {}
AdminRoles is tables.Shared { name = "admin_roles" }

pub fn admin_roles() -> sql.Writable<AdminRoles, sql.Everyone> { AdminRoles.rows() }
