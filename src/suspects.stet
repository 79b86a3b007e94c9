// Exports the paths that aren't healthy as a sheet, to attach to a change ticket.
import csv
import filters
import server/http
import server/sheets
import server/verbs { Verbs }
import ./access { Engineer }
import ./inference { Status }
import ./path_search { PathRow, Search }

pub fn add_routes(edit router: http.Router<Text>) {
  router.with(http.Options { time_limit: 120s, priority: :low }, group => {
    group.read("GET /suspects.csv", export_suspects)
  })
}

// By the statuses' names, this puts the black holes first.
const usual_order: Str = "status,site,host,stack,target"

fn export_suspects(engineer: Engineer, search: Search) -> http.Response {
  sort = if search.sort.is_blank() { usual_order } else { search.sort }
  is_suspect =
    filters.Filter.none_of([filters.compare("status", :equal, :text(Status.healthy.name))])

  // A host or a target is usually an address, which :words would mark as if it were a number.
  var sheet = csv.Writer.for_people(',', [:general, :words, :general, :general, :words])
  sheet.write_row([
    "path_id", "site", "host", "target", "stack", "status", "stack_mtu", "inferred_mtu",
    "largest_arrived", "smallest_bounced", "smallest_vanished", "last_probe_at", "is_stale",
    "retest",
  ])

  Search { ..search, sort }.each_batch(engineer, is_suspect, batch => {
    for path in batch { sheet.write_row(cells_of(path)) }
  })

  sheets.download("suspects.csv", sheet)
}

fn cells_of(path: PathRow) -> List<Text> {
  [
    "{path.id}",
    path.site,
    path.host,
    path.target,
    path.stack,
    path.status.name,
    "{path.stack_mtu}",
    size_cell(path.inferred_mtu()),
    size_cell(path.evidence.largest_arrived),
    size_cell(path.evidence.smallest_bounced),
    size_cell(path.evidence.smallest_vanished),
    "{path.last_probe_at}",
    "{path.is_stale}",
    path.retest else "",
  ]
}

fn size_cell(size: Int?) -> Text { size.map(bytes => "{bytes}") else "" }
