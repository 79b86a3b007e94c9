// Engineers open and cancel retests of paths, and see how they came out.
import error
import json { Json }
import sql { Row }
import server/db { Page, Tx }
import server/http { Created }
import server/owned
import server/row_ids { Id }
import server/verbs { Verbs }
import ./access { Engineer, Retests }
import ./inference { Evidence, Status }
import ./size_search
import ./units { Label, PacketSize }

pub fn add_routes(edit router: http.Router<Text>) {
  router.read("GET /retests", list_retests)
  router.change("POST /retests", add_retests)
  router.change("DELETE /retests/:id", cancel_retest)
}

pub type State = open | finished | cancelled
pub State is Json
pub State is Row

data RetestRow is Row {
  id: Id<Retests>,
  path_id: Int,
  reason: Text,
  state: State,
  opened_by: Text,
  opened_at: Moment,
  ended_at: Moment?,
  before_status: Status,
  before_mtu: PacketSize?,
  after_status: Status?,
  after_mtu: PacketSize?,
}

data Retest {
  id: Id<Retests>,
  path_id: Int,
  reason: Text,
  state: State,
  opened_by: Text,
  opened_at: Moment,
  ended_at: Moment?,
  before: Reading,
  after: Reading?,
}

Retest is Json { writes_null = true }

data Reading { status: Status, inferred_mtu: PacketSize? }
Reading is Json { writes_null = true }

fn shown(row: RetestRow) -> Retest {
  Retest {
    id: row.id,
    path_id: row.path_id,
    reason: row.reason,
    state: row.state,
    opened_by: row.opened_by,
    opened_at: row.opened_at,
    ended_at: row.ended_at,
    before: Reading { status: row.before_status, inferred_mtu: row.before_mtu },
    after: row.after_status.map(status => Reading { status, inferred_mtu: row.after_mtu }),
  }
}

// A retest has to pass each of these that's given, by matching any one of its values.
data Search is http.Query {
  path_id: List<Int> = [],
  reason: List<Label> = [],
  state: List<State> = [],
}

fn list_retests(engineer: Engineer, search: Search, paging: owned.Wanted<100>) -> Page<Retest> {
  var rows = access.retests(engineer).read_only()
  if not search.path_id.is_empty() { rows = rows.where("path_id = any({search.path_id})") }
  if not search.reason.is_empty() { rows = rows.where("reason = any({search.reason})") }
  if not search.state.is_empty() { rows = rows.where("state = any({search.state})") }
  page = db.page<RetestRow>(rows, "id desc", paging.page())
  Page { items: page.items.map(shown), next: page.next }
}

// ## Opening

type PathIds = List<Int> where 1 <= it.size <= 1000, "must have 1 to 1,000 ids"

data Opening is Json { path_ids: PathIds, reason: Label }
data Opened is Json { items: List<Retest> }

data NewRetest is Row {
  path_id: Int,
  agent_id: Int,
  place_in_queue: Int,
  stack: Text,
  stack_mtu: PacketSize,
  reason: Text,
  opened_by: Text,
  opened_at: Moment,
  last_earlier_probe: Int,
  before_status: Status,
  before_mtu: PacketSize?,
  state: State,
  wanted_size: PacketSize?,
}

fn add_retests(engineer: Engineer, edit tx: Tx, opening: Opening) -> Created<Opened> {
  paths = in_order_of(opening.path_ids, read_paths(engineer, edit tx, opening.path_ids))
  open_ones = access.retests(engineer).where("state = 'open' and path_id = any({opening.path_ids})")
  if tx.one<Int>("select path_id from {open_ones} order by path_id limit 1") is some(id) {
    fail error.conflict("path {id} already has an open retest", code: "already_open")
  }

  opened_by = access.name_of(edit tx, engineer)
  _ = tx.insert_all(
    access.retests(engineer),
    queue_up(paths, opening.reason, opened_by, Clock.now()),

    // This only meets a retest that's being opened at the same time. The transaction is then run
    // again, where a plain insert could fail on the unique index.
    on_conflict: "do nothing",
  )

  Created(Opened { items: tx.all<RetestRow>("select * from {open_ones} order by id").map(shown) })
}

data PathNow is Row {
  id: Int,
  agent_id: Int,
  stack: Text,
  stack_mtu: PacketSize,
  status: Status,
  evidence: Evidence,
  last_probe: Int,
  end_of_queue: Int,  // the last place among its agent's open retests, or 0
}

// Returns those that exist, in any order.
fn read_paths(engineer: Engineer, edit tx: Tx, ids: [Int]) -> List<PathNow> {
  // `id(…)` is Postgres's other spelling of `(…).id`, which Stet can't parse.
  tx.all<PathNow>("""
    select path.*, stack.effective_mtu as stack_mtu,
      coalesce((select id(last_probe(path.id))), 0) as last_probe,
      (select coalesce(max(place_in_queue), 0) from {access.retests(engineer)}
        where agent_id = path.agent_id and state = 'open') as end_of_queue
    from {access.paths(engineer)}
    join {access.stacks(engineer)} on stack.name = path.stack
    where path.id = any({ids})
    """)
}

// Returns each id's path, or fails with 400 if an id is unknown or repeated.
fn in_order_of(ids: [Int], found: [PathNow]) -> List<PathNow> {
  var unused = Map.of(found, path => (path.id, path)), paths = List<PathNow>()
  for index, id in ids {
    path = unused.swap_remove(id) else {
      refusal = if ids[..index].has(id) {
        error.bad_request("is repeated", code: "repeated_path")
      } else {
        error.bad_request("must be a path's id", code: "unknown_path")
      }

      fail error.with_field(refusal, "path_ids[{index}]")
    }

    paths.push(path)
  }

  paths
}

// Returns a retest for each path. Each in turn goes to the back of its agent's queue.
fn queue_up(paths: [PathNow], reason: Str, opened_by: Str, opened_at: Moment) -> List<NewRetest> {
  var last_places = Map<Int, Int>(), queued = List<NewRetest>()
  for path in paths {
    edit place = last_places.get_or_insert(path.agent_id, path.end_of_queue)
    place += 1
    queued.push(NewRetest {
      path_id: path.id,
      agent_id: path.agent_id,
      place_in_queue: place,
      stack: path.stack,
      stack_mtu: path.stack_mtu,
      reason,
      opened_by,
      opened_at,
      last_earlier_probe: path.last_probe,
      before_status: path.status,
      before_mtu: path.evidence.inferred_mtu(path.stack_mtu),
      state: :open,
      wanted_size: size_search.wanted([], path.stack_mtu),
    })
  }

  queued
}

// ## Cancelling
// A trigger in database.stet also does this, when a stack's MTU changes.

fn cancel_retest(engineer: Engineer, edit tx: Tx, id: Int) {
  retests = access.retests(engineer)
  if error.found(tx.one<State>("select state from {retests} where id = {id}")) != :open {
    fail error.conflict("that retest has already ended", code: "ended")
  }

  tx.must_change("""
    update {retests} set state = 'cancelled', wanted_size = null, ended_at = {Clock.now()}
    where id = {id}
    """)
}
