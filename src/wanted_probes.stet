// The agent's side of a retest, which is asked for one size after another.
import json { Json }
import sql { Row }
import server/db { Page, Tx }
import server/http { SignedIn }
import server/owned
import server/verbs { Verbs }
import ./access
import ./units { PacketSize }

pub fn add_routes(edit router: http.Router<Text>) {
  router.with(http.Options { caller_kinds: ["device"] }, group => {
    group.read("GET /wanted-probes", list_wanted)
  })
}

data Wanted is Json, Row { stack: Text, target: Text, size: PacketSize }
data Queued is Row { wanted: Wanted, place_in_queue: Int }

// A page's `next` shows what it's sorted by. A retest's id would tell the agent how many the others
// have had, so each agent's are numbered apart.
fn list_wanted(caller: SignedIn<Text>, paging: owned.Wanted<100>) -> Page<Wanted> {
  agent = access.reading_agent(caller)
  queue: sql.Rows<Queued> = """
    select retest.stack, path.target, retest.wanted_size as size, retest.place_in_queue
    from {agent.open_retests()} join {agent.paths()} on path.id = retest.path_id
    where retest.wanted_size is not null
    """
  page = db.page<Queued>(queue, "place_in_queue", paging.page())
  Page { items: page.items.map(queued => queued.wanted), next: page.next }
}
