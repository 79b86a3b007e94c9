// The agent's side of a retest, which is asked for one size after another until it finishes.
import json { Json }
import sql { Row }
import server/db { Page, Tx }
import server/http { SignedIn }
import server/owned
import server/row
import server/verbs { Verbs }
import ./access { ProbeAgent }
import ./findings { Findings }
import ./inference { Evidence, Probe }
import ./size_search
import ./units { PacketSize }

pub fn add_routes(edit router: http.Router<Text>) {
  router.with(http.Options { caller_kinds: ["device"] }, group => {
    group.read("GET /wanted-probes", list_wanted)
  })
}

data WantedProbe is Json, Row { stack: Text, target: Text, size: PacketSize }
data Queued is Row { wanted: WantedProbe, place_in_queue: Int }

// A page's `next` shows what it's sorted by. A retest's id would tell the agent how many the others
// have had, so each agent's are numbered apart.
fn list_wanted(caller: SignedIn<Text>, paging: owned.Wanted<100>) -> Page<WantedProbe> {
  agent = access.reading_agent(caller)
  queue: sql.Rows<Queued> = """
    select retest.stack, path.target, retest.wanted_size as size, retest.place_in_queue
    from {agent.open_retests()} join {agent.paths()} on path.id = retest.path_id
    where retest.wanted_size is not null
    """
  page = db.page<Queued>(queue, "place_in_queue", paging.page())
  Page { items: page.items.map(queued => queued.wanted), next: page.next }
}

data OpenRetest is Row { id: Int, path_id: Int, stack_mtu: PacketSize, last_earlier_probe: Int }

// Call this once `path` has counted a probe of the size that its retest wants. No other size can
// move the search on. Returns the findings to save, which differ only if this finishes the retest.
pub fn advance(agent: ProbeAgent, edit tx: Tx, path: Findings) -> Findings {
  retest = row.required(
    tx.one<OpenRetest>("select * from {agent.open_retests()} where path_id = {path.id}")
  )

  size = next_size(edit tx, retest) else return finish(agent, edit tx, retest, path)
  tx.must_change("update {agent.open_retests()} set wanted_size = {size} where id = {retest.id}")
  path
}

// Follows the search from its start, and reads only the sizes that it comes to. Returns none if it
// has ended.
fn next_size(edit tx: Tx, retest: OpenRetest) -> PacketSize? {
  var first_tries = List<Probe>()
  while size_search.wanted(first_tries, retest.stack_mtu) is some(size) {
    tried = tx.all<Probe>("""
      select size, outcome, reported_mtu
      from first_of_each_kind(
        {retest.path_id}, {retest.last_earlier_probe}, {size}, {size_search.tries})
      order by id limit {size_search.tries}
      """)
    if tried.size < size_search.tries { return size }
    first_tries.extend(tried)
  }

  none
}

// Returns the path's findings from the retest's probes alone.
fn finish(agent: ProbeAgent, edit tx: Tx, retest: OpenRetest, path: Findings) -> Findings {
  // Only the last probe of each size, outcome and report can affect the evidence. A retest's probes
  // all count however old they are, so they're taken as fresh since '-infinity'.
  last_of_each = tx.all<Probe>("""
    select size, outcome, reported_mtu
    from last_of_each_kind({retest.path_id}, {retest.last_earlier_probe}, '-infinity')
    order by probe_id
    """)
  evidence = Evidence.of(last_of_each)
  tx.must_change("""
    update {agent.open_retests()}
    set state = 'finished', wanted_size = null, ended_at = {path.last_probe_at},
      after_status = {evidence.status()}, after_mtu = {evidence.inferred_mtu(retest.stack_mtu)}
    where id = {retest.id}
    """)
  Findings { ..path.with_evidence(evidence), last_set_aside: retest.last_earlier_probe }
}
