// Recognizes a probe that's sent again under its idempotency key, in two ways.
//
// 1. The library keeps each reply for a day, for the agent key that got it.
// 2. Each probe keeps a hash of its idempotency key, which is unique on its path. That finds a
//    repeat which comes later, or with another of the agent's keys.
import error
import json { Json }
import sha256
import server/db { Tx }
import server/http { Request, Response, SignedIn }
import server/repeats { SavedResponse }
import ./access { ProbeAgent }
import ./inference { Probe }

pub type KeyHash = List<u8>

// Returns the reply that was kept for this probe. If there's none, it calls `log` with the hash to
// save, and keeps that reply.
//
// The router could do this, but it compares bodies byte for byte, and so would tell a null report
// from a missing one. This compares the probe as it was read.
pub fn reply_once<P: Json>(
  caller: SignedIn<Text>,
  edit tx: Tx,
  request: Request,
  probe: P,
  log: fn(edit Tx, KeyHash?) -> Response fails error.Error,
) -> Response {
  // A probe needs no key, but a malformed one gets 400.
  repeats.require_key(request) catch error.Error { code: "key_required", .. } {}
  sent_key = request.header("idempotency-key")

  // The prefix keeps these apart from keys that an older build saved, which would never match.
  key = sent_key.map(text => repeats.key(request, "probes of {caller.id}", text, compared: probe))
  match tx.claim_key(key) {
    :first | :lapsed => {}
    :same(kept) => return json.decode<SavedResponse>(kept.text()).replay()
    :different(refusal) => fail refusal
    :running => fail repeats.still_running()
    :unsettled => fail repeats.unsettled()
  }

  response = log(edit tx, sent_key.map(text => copy sha256.sha256(text)[..]))
  tx.remember(json.encode(SavedResponse.of(response)))
  response
}

// Call this if the path already has a probe with that hash. Returns its id, or fails with 409 if
// it's a different probe, so the agent knows that this one isn't logged.
pub fn id_of_original(
  agent: ProbeAgent,
  edit tx: Tx,
  path_id: Int,
  probe: Probe,
  key_hash: KeyHash?,
) -> Int {
  same = tx.one<Int>("""
    select id from {agent.probes()}
    where path_id = {path_id} and key_hash = {key_hash}
      and size = {probe.size} and outcome = {probe.outcome}
      and reported_mtu is not distinct from {probe.reported_mtu}
    """)
  same else fail error.conflict("that key was used for another probe", code: "key_reused")
}
