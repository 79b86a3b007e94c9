# Notes

## Open questions about the spec
- Rule 18 is met however often a path is probed, but not for any number of kinds of probe, where a kind is a size, an
  outcome and a report. A pass or a retest's last probe takes 0.1 s on a path with 9,000 kinds, and up to 9 s with
  200,000. With more, it may not finish while agents probe. Should a size or a report have an upper limit?

## Rules that must always hold
1. A stack's effective MTU is its link's MTU minus all of its layers' overheads. A stack that this
   would leave with nothing is refused, however it would come about.
2. A layer is accepted only if its tunnel type is declared and its byte count is a non-negative integer.
3. A path's inferred MTU is at least the largest probe that arrived, and below the smallest that vanished.
   Age alone never lifts either bound, except for an arrival that's too large for its stack. A retest that
   finishes lifts the bounds of the probes from before it. A bounce's report lifts neither.
4. A path is called a black hole only if a larger probe vanished with no error, and a smaller one on
   that same path arrived.
5. A probe that was accepted counts toward its path, and is logged once even if it's sent again under
   its idempotency key. An agent's silence never clears a black hole, and nor does a smaller arrival, except by
   finishing a retest.
6. Only an agent's own live key logs probes for it or reads its wanted probes, and that key can do nothing else.
7. Only a signed-in engineer sees or changes definitions, paths and retests. A session that's been ended
   does nothing more, and nobody sees or ends someone else's. A session alone, without its password, can't
   make an invitation or a key.
8. No cell of the sheet runs as a formula.
9. The newest admin can always shut out every earlier one, and no earlier admin can remove a later one or
   take over their account.
10. A removed admin's sessions and password do nothing more, on any copy of the server.
11. A retest sets earlier probes aside only by finishing, on probes logged after it opened, and no pass brings
    them back. Opening one, cancelling one or leaving one unanswered never changes a path's status or MTU.
12. An agent that logs what it's asked for always finishes the retest, and is never asked for more than the
    stack's MTU.
13. An agent sees nothing of another agent's retests.
14. A path has at most one open retest. Only an engineer, or a change to its stack's effective MTU, cancels it,
    and such a change always does. A retest that has ended never changes.
15. Only a probe that bounced has a report, which is at least 1 and less than its size. The report counts for
    exactly as long as its probe does.
16. A report never changes a path's status, or the sizes that a retest asks for. A path with no report that counts
    has the MTU that its probes' sizes and outcomes alone give.
17. While a report below the stack's MTU counts, a path's MTU is never above both its smallest report and its
    largest arrival.
18. However long a path's history, its pass and its retest finish while agents keep probing.
19. After a pass, a stale path has been judged by its stack's current MTU.
20. A session shows the address and the user agent of the request that began it, and only to its own engineer.
    No header changes that address, unless the server trusts a proxy.

## Other rules
- A path is one agent, one stack and one `target`, which an agent may leave out. Its site is its agent's.
- A probe is stale after 24 hours, and is then dropped only as README.md's table says. The MTU may therefore
  be below the largest probe that ever arrived. The service sends no probes itself.
- The nightly pass takes stale paths after the others. The upgrade that first gives them one does so at once, and an
  older copy that's still running shows no path as stale from then on.
- No MTU is shown while a vanished probe is no larger than one that arrived. The path shows both sizes until a
  nightly pass drops one of them or a retest finishes, so one lost packet can withhold a busy path's number for
  two days.
- Only probes clear a black hole: one as large that arrives, one no larger that bounces, or those of a retest
  that finishes. So a path that's no longer probed at that size stays on the sheet until it's retested.
- All of a retest's probes count when it finishes, however old they are. The next pass may then drop stale ones.
- A retest's `reason` has up to 255 characters, and is kept and compared as it's spelled. The filters of
  `GET /retests` can be repeated, and a blank one or a misspelled `state` gets 400.
- Of the retests that one request opens, the first in `path_ids` counts as the oldest.
- Every path that isn't healthy is suspect, and not only the black holes.
- An agent has no quota of paths. A sheet that's too large may be refused: 250,000 suspect paths with the
  longest targets get 507 until they're filtered.
- A layer takes its type's overhead, unless it gives its own byte count, as `gre:28` does.
- Changing a tunnel type's overhead changes every stack that takes it, and is refused if that would
  leave any of them no room.
- Probes still count after their stack is redefined, until a nightly pass drops them by its usual rule or a
  retest finishes.
- A tunnel type can't be removed while a stack uses it, nor a stack once a probe has crossed it.
  Agents, paths, probes and retests are never removed. To retire an agent, revoke its keys.
- A probe's idempotency key never expires on its path, and holds across all of its agent's keys. Another
  probe under that key gets 409, even if only its report differs or is missing. Probes are compared by their
  values, and not by how their JSON is spelled. A repeat's `path_status` may be the first reply's or the current one.
- A path's `evidence` leaves out a field that has no value. A path's list of probes shows a missing report as null.
- A probe's time is when the server logged it.
- A tunnel type's or a stack's name has 1 to 64 ASCII letters, digits or `. _ -`, and starts with a letter
  or a digit. A host, a site or a target has up to 255 characters. All are compared as they're spelled,
  case included. A site has each host once.
- Lists of paths and sheets share a quarter of a server's connections to the database, so slow ones hold up
  only each other. A list gets 30 s, and a sheet 120 s.
- A misspelled `status` gets 400. A misspelled `site` or `stack`, or a value in a `filter`, just matches nothing.
- The sheet also puts a `'` before a formula that follows a comma, a semicolon, a tab or a line ending inside a
  cell, since a spreadsheet may split the cell there. A name that begins with a `'` of its own may get a second.
- `GET /healthz` says that the server is up, even if its database isn't.
- A stack has up to 100 layers, and may have none. A request's body has up to 64 KiB.
- A session ends after 12 idle hours, or 30 days in all. A new password ends all earlier ones. An
  engineer has up to 20, and one more ends the one that was used least recently.
- An empty `User-Agent` shows as null, and one that isn't UTF-8 is read as Latin-1.
- An engineer's logins and changes of password take turns, if their addresses or user agents differ. That adds
  milliseconds, or up to 10 s after one that was cut off. One that takes over 10 s to save its session gets 500.
- An address and a user agent are stored until their engineer is removed, or signs in over 30 days later.
- An invitation lasts a week and works once. Whoever holds its code can use it, including the admin who made it.
- An engineer who forgets their password is removed and invited again. If an admin does, start the
  server with a new `ADMIN_NAME`.
- An `ADMIN_NAME` is used up even if it added nobody because an engineer had that name. The name of an engineer
  who's been removed is free, unless the server has been started with it.
- Admins from before they were put in order can't remove each other, and any later one can remove them.
  An admin that one of those older builds adds still counts as one of them.
- An agent's key works until it's revoked, even if the engineer who made it is removed. The
  accounts and invitations that a removed admin made stay valid too.
