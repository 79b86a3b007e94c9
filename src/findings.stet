// What's saved about a path's probes. A new probe and the nightly pass both update it.
import sql { Row }
import ./inference { Evidence, Status }

pub data Findings {
  id: Int,  // the path's
  evidence: Evidence,
  status: Status,
  last_set_aside: Int,  // Only probes with a higher id can count.
  last_probe_at: Moment,
  last_pass_at: Moment?,
  next_pass_at: Moment?,  // none until its first probe is counted
}

pub Findings is Row { next_pass_at as "review_at" }

pub fn Findings.with_evidence(self, evidence: Evidence) -> Findings {
  Findings { ..self, evidence, status: evidence.status() }
}
