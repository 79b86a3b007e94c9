// Turns an engineer's filter into SQL over paths and their probes.
import filters { Filter }
import json { Json }
import sql { Row }
import server/db
import server/db_query { column }
import server/http
import ./access { Engineer }
import ./inference { Evidence, Status }
import ./nightly
import ./units { PacketSize }

pub data PathRow is Row {
  id: Int,
  site: Text,
  host: Text,
  target: Text,
  stack: Text,
  stack_mtu: PacketSize,
  status: Status,
  evidence: Evidence,
  last_probe_at: Moment,
  is_stale: Bool,
  retest: Text?,  // the reason of its open retest
}

pub PathRow is Json { writes_null = true }

// The inferred MTU isn't stored, so that it can't fall behind a change to the stack.
pub fn PathRow.inferred_mtu(self) -> PacketSize? { @evidence.inferred_mtu(@stack_mtu) }

pub fn all_paths(engineer: Engineer) -> sql.Rows<PathRow> {
  """
    select
      path.id, agent.site, agent.host, path.target, path.stack, stack.effective_mtu as stack_mtu,
      path.status, path.smallest_arrived, path.largest_arrived, path.smallest_bounced,
      path.smallest_vanished, path.largest_missing, path.smallest_reported, path.last_probe_at,
      {nightly.is_stale()} as is_stale, retest.reason as retest
    from {access.paths(engineer)}
    join {access.agents(engineer)} on agent.id = path.agent_id
    join {access.stacks(engineer)} on stack.name = path.stack
    left join {access.retests(engineer)} on retest.path_id = path.id and retest.state = 'open'
    """
}

// A blank value would match nothing, and an empty sheet would look like good news.
pub type FilterValue = Text where not it.is_blank(), "can't be blank"

// A path has to pass each of these that's given, by matching any one of its values.
pub data Search is http.Query {
  site: List<FilterValue> = [],
  stack: List<FilterValue> = [],
  status: List<Status> = [],
  is_stale: Bool? = none,
  filter: Text = "",
  sort: Text = "",
}

// This and `each_batch` are long reads, which get at most a quarter of the database's connections.
// So however slow a search is, it holds up only other searches.
pub fn Search.page(self, engineer: Engineer, wanted: db.PageRequest) -> db.Page<PathRow> {
  query = @query(engineer, among: filters.everything())
  var nothing = ()
  db.long_snapshot(edit nothing, (tx, _) => query.page_in<PathRow>(edit tx, wanted))
}

pub fn Search.each_batch(self, engineer: Engineer, take among: Filter, f: fn(take List<PathRow>)) {
  db.each_batch(@query(engineer, among).select<PathRow>(), f)
}

fn Search.query(self, engineer: Engineer, take among: Filter) -> db_query.Query {
  conditions: List<Filter> = [
    among,
    is_one_of("site", @site),
    is_one_of("stack", @stack),
    is_one_of("status", @status.map(status => FilterValue(status.name))),
    if @is_stale is some(wanted) {
      filters.compare("is_stale", :equal, :bool(wanted))
    } else {
      filters.everything()
    },
    if @filter.is_blank() { filters.everything() } else { filters.parse(@filter) },
  ]

  sort = filters.parse_sort(@sort)
  db_query.build("paths", :all_of(conditions), sort, name => table_for(engineer, name))
}

fn is_one_of(field: Str, values: [FilterValue]) -> Filter {
  if values.is_empty() { return filters.everything() }
  :any_of(values.map(value => filters.compare(field, :equal, :text(value))))
}

fn table_for(engineer: Engineer, name: Str) -> db_query.Table {
  from constants

  match name {
    "paths" => db_query.table(
      all_paths(engineer),
      fields: [
        column("id", :int),
        column("site", :text),
        column("host", :text),
        column("target", :text),
        column("stack", :text),
        column("stack_mtu", :int),
        column("status", :text),
        column("smallest_arrived", :int),
        column("largest_arrived", :int),
        column("smallest_bounced", :int),
        column("smallest_vanished", :int),
        column("largest_missing", :int),
        column("smallest_reported", :int),
        column("last_probe_at", :time),
        column("is_stale", :bool),
        column("retest", :text),
      ],
      rule: filters.everything(),
      relations: [db_query.relation("probes", "id", "probes", "path_id")],
    )
    "probes" => db_query.table(
      access.probes(engineer),
      fields: [
        column("id", :int),
        column("path_id", :int),
        column("size", :int),
        column("outcome", :text),
        column("reported_mtu", :int),
        column("logged_at", :time),
      ],
      rule: filters.everything(),
    )
    else => panic("only the tables above are ever named")
  }
}
