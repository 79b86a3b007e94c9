# Notes

## Rules that must always hold
1. A stack's effective MTU is its link's MTU minus all of its layers' overheads. A stack that this
   would leave with nothing is refused, however it would come about.
2. A layer is accepted only if its tunnel type is declared and its byte count is a non-negative integer.
3. A probe that was accepted counts toward its path, and is logged once even if it's sent again under
   its idempotency key.
4. A path's inferred MTU is at least the largest probe that arrived, and below the smallest that vanished, of those
   that count. A report lifts neither bound. Nor does age alone, except for an arrival that's too large for its stack.
5. A path is called a black hole only if a larger probe vanished with no error, and a smaller one on
   that same path arrived.
6. A path stops being a black hole only in these ways, so neither silence nor a smaller arrival is enough by itself:
   - A probe arrives that's as large as every one that made it a black hole.
   - A retest finishes, and its own probes show no black hole.
   - A nightly pass drops stale probes, and the rest show no black hole. It drops a loss after a probe no larger has
     bounced, unless one as large as that has arrived since. It drops an arrival after a probe no larger has bounced
     or vanished, or if it's too large for the stack. So a black hole can become `nothing_arrived`, but it stays on
     the sheet while any loss counts.
7. Only a probe that bounced has a report, which is at least 1 and less than its size. The report counts for
   exactly as long as its probe does, and never changes a path's status or the sizes that a retest asks for.
8. While a report below the stack's MTU counts, a path's MTU is never above both its smallest report and its
   largest arrival.
9. A retest sets earlier probes aside only by finishing, on probes logged after it opened, and no pass brings
   them back. Opening one, cancelling one or leaving one unanswered never changes a path's status or MTU.
10. An agent that logs what it's asked for always finishes the retest, and is never asked for more than the
    stack's MTU.
11. A path has at most one open retest. Only an engineer, or a change to its stack's effective MTU, cancels it,
    and such a change always does. A retest that has ended never changes.
12. Only an agent's own live key logs probes for it or reads its wanted probes, and that key can do nothing else.
    An agent sees nothing of another agent's retests.
13. Only a signed-in engineer sees or changes definitions, paths and retests. A session alone, without its password,
    can't make an invitation or a key. A session that's been ended does nothing more.
14. Only its own engineer sees or ends a session. It shows the address and the user agent of the request that began
    it, and no header changes that address unless the server trusts a proxy.
15. The newest admin can always remove every earlier one, whose sessions and password then do nothing on any copy of
    the server. No earlier admin can remove a later one or take over their account.
16. No cell of the sheet runs as a formula.
17. After a pass, a stale path has been judged by its stack's current MTU.
18. However long a path's history, its pass and its retest finish while agents keep probing. The limit is on how many
    different sizes, outcomes and reports it has had, as README.md says under "Long histories".

## Other rules

### Definitions
- A tunnel type's or a stack's name has 1 to 64 ASCII letters, digits or `. _ -`, and starts with a letter or a digit.
  A host, a site, a target or a retest's `reason` has up to 255 characters. All are kept and compared as they're
  spelled, case included.
- A stack has up to 100 layers, and may have none.
- Changing a tunnel type's overhead changes every stack that takes it.
- A tunnel type can't be removed while a stack uses it, nor a stack once a probe has crossed it.

### Agents and probes
- A site has each host once.
- Agents, paths, probes and retests are never removed. To retire an agent, revoke its keys.
- An agent's key works until it's revoked, even if the engineer who made it is removed.
- A probe's time is when the server logged it.
- A probe under a reused idempotency key gets 409 in just two cases:
  - Its path has a different probe under that key, however old, and whichever of the agent's keys sent it.
  - The same agent key sent a different probe under it, to any path, and got 201 in the last 24 hours. A repeat during
    those hours doesn't extend them.

  So on another path, it's logged as a new probe if it comes a day later, or with another of the agent's keys.
- Probes are compared by their values, and not by how their JSON is spelled. They differ even if only a report differs
  or is missing.
- A repeat gets 201 and the first one's `id`. Its `path_status` may be the first reply's or the current one.

### Paths, retests and the sheet
- A path's `evidence` leaves out a field that has no value. A path's list of probes shows a missing report as null.
- The nightly pass takes stale paths after the others. The upgrade that first gives them one does so at once, and an
  older copy that's still running shows no path as stale from then on.
- A misspelled `status` gets 400. A misspelled `site` or `stack`, or a value in a `filter`, just matches nothing.
- The filters of `GET /retests` can be repeated, and a blank one or a misspelled `state` gets 400.
- Of the retests that one request opens, the first in `path_ids` counts as the oldest.
- Lists of paths and sheets share a quarter of a server's connections to the database, so slow ones hold up
  only each other. A list gets 30 s, and a sheet 120 s.
- An agent has no quota of paths. A sheet that's too large may be refused: 250,000 suspect paths with the
  longest targets get 507 until they're filtered.
- The sheet also puts a `'` before a formula that follows a comma, a semicolon, a tab or a line ending inside a
  cell, since a spreadsheet may split the cell there. A name that begins with a `'` of its own may get a second.

### Accounts and sessions
- A session ends after 12 idle hours, or 30 days in all. A new password ends all earlier ones. An
  engineer has up to 20, and one more ends the one that was used least recently.
- An empty `User-Agent` shows as null, and one that isn't UTF-8 is read as Latin-1.
- An engineer's logins and changes of password take turns, if their addresses or user agents differ. That adds
  milliseconds, or up to 10 s after one that was cut off. One that takes over 10 s to save its session gets 500.
- An address and a user agent are stored until their engineer is removed, or signs in over 30 days later.
- An invitation lasts a week and works once. Whoever holds its code can use it, including the admin who made it.
- An engineer who forgets their password is removed and invited again. If an admin does, start the
  server with a new `ADMIN_NAME`.
- An `ADMIN_NAME` is used up even if it added nobody because an engineer had that name. The name of an engineer
  who's been removed is free, unless the server has been started with it.
- Admins from before they were put in order can't remove each other, and any later one can remove them.
  An admin that one of those older builds adds still counts as one of them.

### The server
- A request's body has up to 64 KiB.
- `GET /healthz` says that the server is up, even if its database isn't.
