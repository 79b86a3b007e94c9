# Reviews

## 2027-01-07, of c2e866f
One bug, and five gaps for the owner to decide. Every case uses a stack whose MTU is 1400 (a link of 1500, less 100).

### What I tried
All of this ran against the built server. To get old probes and a nightly pass, I added or backdated rows in SQL with
the triggers off, and set `review_at` to the past.

- 28,000 random probes with reports, among retests, changes of MTU and 120 passes, compared with a model of README.md's
  rules. Paths, the sheet, wanted probes, `before` and `after` all agreed. So did paging, by each sort.
- Odd numbers, layers, names, filters and cells of the sheet. Strangers, agents on engineers' routes, used invitations,
  and an agent's key after its maker's new password and removal.
- 6,000 probes retried under their idempotency keys, by two of an agent's keys, while a second copy was killed four
  times. Each was logged once.
- Under a stream of probes: a pass over 20,000 paths (49 s), 1,000 retests at once, and changes to their stack.
  Without one, a sheet of 200,000 rows (2 s). Only the long history below went wrong.

### Bug: the nightly pass doesn't finish on a path with a long history, while agents keep probing
**Input.**
1. A path has been probed once a second for six months, so it has 15.6 million arrivals of 1200:

       insert into probe (path_id, size, outcome, logged_at)
       select PATH_ID, 1200, 'arrived', now() - n * interval '1 s' from generate_series(15600000, 1, -1) n

   That's the shape of the history. I added mine in two batches, and ran `vacuum analyze`.
2. A probe of 1100 vanished on it three days ago, and 1200 has arrived since. It's `inconsistent`, with no MTU.
3. Its pass comes due while agents log about five probes a second: one on that path, and four spread over 20,000 others.

**Right answer.** README.md says that each path is judged again at 03:00, and that an earlier probe that vanished is
dropped once one as large arrives. So it should become `healthy`/1400 within seconds. With no other probes coming in,
its pass takes 4.5 s.

**What it did.** Every other path had its pass within a minute. This one was still `inconsistent`/null after seven
minutes, with its pass still due, and some probes waited over 3 s. When I stopped the agents, it became `healthy`/1400
in 3 s. Another run, at 16 probes a second, was stuck in the same way for all of its 150 s. Real agents don't stop, so
such a path would stay on the sheet with no MTU. No reply shows that its pass is overdue, and the log has only one
line, that the oldest pending item has waited 2 minutes.

With 2.6 million probes (a month), the pass took 2.3 s under traffic. With 15.6 million and probes on that path alone,
it took 4.5 s.

### For the owner to decide
README.md or NOTES.md allows each of these, but each could hurt.

1. **A report that can't be used raises the MTU above every report.** This is NOTES.md's open question, and it takes
   no wrong report. 1200 arrives and 1500 bounces, reporting 1300: `healthy`/1300. The path is then widened. Three days
   later 1350 arrives and 1500 bounces, reporting 1380. It's `healthy`/1400, and still is after two passes, although
   nothing over 1350 has arrived and the router says 1380. The old report counts until 1500 arrives, which this stack
   can't carry, or until a retest finishes. Likewise, `healthy`/1380 goes *up* to 1400 when another bounce of 1500
   reports 576. Should the smallest report that fits be used, or else the largest arrival?
2. **A healthy path can show more than its stack carries.** 1400 arrives, and the link is lowered to 1380. The path is
   `healthy`/1400 on a stack of 1280. If its agent is silent, passes leave it so, and it's never on the sheet.
3. **One lost packet makes a retest that passed look as if it failed.** Of its three probes of 1400, the first vanishes
   and two arrive. The size passes, but `after` is `inconsistent`/null. Passes keep the path on the sheet, with no MTU,
   until it's probed again more than a day later or is retested.
4. **One lost packet can take a black hole out of `?status=black_hole`.** 1200 arrives and 1400 vanishes. Three days
   later, one probe of 1200 vanishes. The pass makes it `nothing_arrived`, which is still on the sheet. That follows
   README.md's table, but isn't among the ways that NOTES.md says a black hole is cleared.
5. **An idempotency key that's used again on another path is only sometimes refused.** With the same agent key it gets
   409, and with the agent's other key it gets 201 and is logged. NOTES.md can be read as promising 409 for both.

## 2027-01-07, of 00e0f01
A second review of the same code, which looks where the first didn't. Two bugs, and three more gaps for the owner.
Every stack starts with an MTU of 1400.

### What I tried
All of this ran against the built server. To let a day go by, I moved a path's times back by 24 hours in SQL, with the
triggers off. That includes `review_at`, so a path got only the passes that the server had set for it.

- Stacks that are redefined before and after their paths go stale (bug 2).
- Lists of probes, filters and retests over 8.4 million probes. Only a retest that had been open for long went wrong (bug 1).
- 2,000 random filters with `not`, nulls, times and `probes.any`, compared with a model, in `/paths` and on the sheet.
  Paging by the longest names, and a repeat of the largest `POST /retests` under an idempotency key.
- 200 callers at once, and 60 agents that answered 600 retests to the byte. None of their probes was refused.
- The database's connections cut 43 times, during 6,000 retried probes, 200 retests and 1,100 sheets. Each probe was
  logged once, no sheet was cut short, and passes went on afterwards.
- A database from the first build (60b4b4f), upgraded through 6936882 with all three builds running. Black holes that
  the first build had cleared came back, and a retest finished across them.
- A session's idle and total limits, and a 21st session.

### Bug 1: a retest that's been open for a month on a busy path can't finish, and its last probe is refused
**Input.**
1. A retest is opened on a path that's probed once a second with 1200. Its agent doesn't answer the retest for a month,
   as when it doesn't read `/wanted-probes` yet. So the retest has 2.6 million probes. I added them after opening it,
   among those of three other paths, and ran `vacuum analyze`:

       insert into probe (path_id, size, outcome, logged_at)
       select PATH_ID, 1200, 'arrived', now() - n * interval '1 s' from generate_series(2600000, 1, -1) n

2. The agent goes on with its 1200 every second, and another logs about four probes a second over 300 other paths.
3. The agent now does what `/wanted-probes` asks. It logs arrivals of 1400, and tries again when one is refused.

**Right answer.** Three probes get 201, and the third finishes the retest. NOTES.md's rule 12 says that an agent that
logs what it's asked for always finishes. With no other probes coming in, the third takes 2.5 s.

**What it did.** The first two probes were logged, after two 503s. The third got 503, "it can't be done now", 34 times
in a row, each after 7 to 12 s. After six minutes the retest was still open and still wanted 1400, and the path's
ordinary probes had waited up to 3 s. When I stopped the other probes, it finished at the first try.

On a second such path, the third probe got three 503s of about 20 s each. With probes only on other paths, it then got
three more, and was logged at the next try. This takes a sixth of the history that stops the nightly pass, above.

### Bug 2: once a path is stale, no pass judges it again, even after its stack changes
README.md says that each path is judged again at 03:00, and that an earlier arrival is dropped if it's larger than the
stack's MTU. NOTES.md says that probes count after a stack is redefined "until a nightly pass drops them by its usual
rule". Neither leaves out stale paths, and they're the ones that SPEC.md has the pass re-examine.

| | An MTU that's too high | A black hole that's hidden |
|-|-|-|
| Input | 1400 arrives. Three days later, 1200 arrives. The agent is silent for three days, so the path is stale. The stack's MTU is lowered to 1280, and three nights go by | 1300 arrives. Two days later, 1400 vanishes: `black_hole`/1300. The stack's MTU is lowered to 1280, and the agent is silent for three days. The MTU is put back to 1400, and three nights go by |
| Right answer | `healthy`/1280, since the old 1400 is too large for the stack | `black_hole`/1300, since the 1300 fits again and nothing else drops it |
| What it did | `healthy`/1400, on a stack of 1280 | `nothing_arrived`/null, and `?status=black_hole` leaves it out |
| To compare | The same probes give `healthy`/1280 if the stack is lowered before the path goes stale | It became `black_hole`/1300 when I forced a pass |

The first isn't the earlier review's gap 2. There the 1400 is among the last 24 hours' probes, so README.md says that it
counts. Here README.md says that it's dropped.

### For the owner to decide
6. **Taking the service back doesn't undo a thief's probes.** On a `black_hole`/1200, a stolen admin makes a key for the
   path's agent, opens a retest and logs three arrivals of 1400. After that admin is removed and the key is revoked, the
   path is still `healthy`/1400, with its real probes set aside for good. Its list of probes doesn't say which key sent
   each. Should README.md's steps end with retesting the paths of each agent that had such a key?
7. **An engineer has little to recognize a session by.** Logins by curl, as in README.md, and by Python's requests both
   have a `device` of `""`, and no session shows an address. So a thief's differs from the engineer's own only in its
   times. A login from Firefox shows "Firefox on Linux".
8. **A retry that crosses an upgrade from the first build is logged twice.** A probe that 60b4b4f logged under an
   idempotency key got a new `id` when it was sent to this build seconds later. One that 6936882 logged kept its `id`.
   This matters only if a build that old is still running.
