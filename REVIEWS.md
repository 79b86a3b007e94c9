# Reviews

## 2027-01-07, of c2e866f
One bug, and five gaps for the owner to decide. Every case uses a stack whose MTU is 1400 (a link of 1500, less 100).

### What I tried
All of this ran against the built server. To get old probes and a nightly pass, I added or backdated rows in SQL with
the triggers off, and set `review_at` to the past.

- 28,000 random probes with reports, among retests, changes of MTU and 120 passes, compared with a model of README.md's
  rules. Paths, the sheet, wanted probes, `before` and `after` all agreed. So did paging, by each sort.
- Odd numbers, layers, names, filters and cells of the sheet. Strangers, agents on engineers' routes, used invitations,
  and an agent's key after its maker's new password and removal.
- 6,000 probes retried under their idempotency keys, by two of an agent's keys, while a second copy was killed four
  times. Each was logged once.
- Under a stream of probes: a pass over 20,000 paths (49 s), 1,000 retests at once, and changes to their stack.
  Without one, a sheet of 200,000 rows (2 s). Only the long history below went wrong.

### Bug: the nightly pass doesn't finish on a path with a long history, while agents keep probing
**Input.**
1. A path has been probed once a second for six months, so it has 15.6 million arrivals of 1200:

       insert into probe (path_id, size, outcome, logged_at)
       select PATH_ID, 1200, 'arrived', now() - n * interval '1 s' from generate_series(15600000, 1, -1) n

   That's the shape of the history. I added mine in two batches, and ran `vacuum analyze`.
2. A probe of 1100 vanished on it three days ago, and 1200 has arrived since. It's `inconsistent`, with no MTU.
3. Its pass comes due while agents log about five probes a second: one on that path, and four spread over 20,000 others.

**Right answer.** README.md says that each path is judged again at 03:00, and that an earlier probe that vanished is
dropped once one as large arrives. So it should become `healthy`/1400 within seconds. With no other probes coming in,
its pass takes 4.5 s.

**What it did.** Every other path had its pass within a minute. This one was still `inconsistent`/null after seven
minutes, with its pass still due, and some probes waited over 3 s. When I stopped the agents, it became `healthy`/1400
in 3 s. Another run, at 16 probes a second, was stuck in the same way for all of its 150 s. Real agents don't stop, so
such a path would stay on the sheet with no MTU. No reply shows that its pass is overdue, and the log has only one
line, that the oldest pending item has waited 2 minutes.

With 2.6 million probes (a month), the pass took 2.3 s under traffic. With 15.6 million and probes on that path alone,
it took 4.5 s.

### For the owner to decide
README.md or NOTES.md allows each of these, but each could hurt.

1. **A report that can't be used raises the MTU above every report.** This is NOTES.md's open question, and it takes
   no wrong report. 1200 arrives and 1500 bounces, reporting 1300: `healthy`/1300. The path is then widened. Three days
   later 1350 arrives and 1500 bounces, reporting 1380. It's `healthy`/1400, and still is after two passes, although
   nothing over 1350 has arrived and the router says 1380. The old report counts until 1500 arrives, which this stack
   can't carry, or until a retest finishes. Likewise, `healthy`/1380 goes *up* to 1400 when another bounce of 1500
   reports 576. Should the smallest report that fits be used, or else the largest arrival?
2. **A healthy path can show more than its stack carries.** 1400 arrives, and the link is lowered to 1380. The path is
   `healthy`/1400 on a stack of 1280. If its agent is silent, passes leave it so, and it's never on the sheet.
3. **One lost packet makes a retest that passed look as if it failed.** Of its three probes of 1400, the first vanishes
   and two arrive. The size passes, but `after` is `inconsistent`/null. Passes keep the path on the sheet, with no MTU,
   until it's probed again more than a day later or is retested.
4. **One lost packet can take a black hole out of `?status=black_hole`.** 1200 arrives and 1400 vanishes. Three days
   later, one probe of 1200 vanishes. The pass makes it `nothing_arrived`, which is still on the sheet. That follows
   README.md's table, but isn't among the ways that NOTES.md says a black hole is cleared.
5. **An idempotency key that's used again on another path is only sometimes refused.** With the same agent key it gets
   409, and with the agent's other key it gets 201 and is logged. NOTES.md can be read as promising 409 for both.
