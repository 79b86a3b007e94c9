#!/usr/bin/env python3
"""Finishes a month-old retest, and a pass over six months of probes, while agents keep probing.

This takes minutes and 5 GB of disk. Run it after `stet build`, from the project's top:

    PROGRAM=tmp/main PORT=8090 DATA=$(mktemp -d) kit/bin/with-database slow/long_histories.py

To try an upgrade, name the build that saves the histories in EARLIER_PROGRAM.
"""
import contextlib
import itertools
import os
import sys
import threading
import time
from concurrent.futures import ThreadPoolExecutor
from urllib.parse import urlencode

sys.path.insert(0, os.path.join(os.path.dirname(__file__), "..", "test"))
from harness import add_agent, call, pair, probe, running, wait_until, with_core_stack
from history import sql, without_triggers

THREE_DAYS = 3 * 86400


def probe_promptly(key, target, size):
    began = time.monotonic()
    probe(key, target, size)
    took = time.monotonic() - began
    assert took < 2, f"a probe of {size} on {target} waited {took:.1f} s"
    return took


@contextlib.contextmanager
def traffic(target):
    """One probe a second on the target's path, and four over 300 others."""
    stop = threading.Event()

    def keep_probing(key, targets, pause):
        longest = 0
        while not stop.wait(pause):
            longest = max(longest, probe_promptly(key, next(targets), 1200))
        return longest

    with ThreadPoolExecutor(2) as pool:
        agents = [
            pool.submit(keep_probing, first, itertools.repeat(target), 1),
            pool.submit(keep_probing, second, itertools.cycle(map(str, range(300))), 0.25),
        ]
        try:
            time.sleep(3)
            yield
            time.sleep(3)
        finally:
            stop.set()
        print(f"the other probes took up to {max(agent.result() for agent in agents):.3f} s")


def the_retest_finishes():
    with traffic("retested"):
        for _ in range(3):
            print(f"a probe of 1400 took {probe_promptly(first, 'retested', 1400):.3f} s")

    (retest,) = call(200, "GET", "/retests", admin)["items"]
    assert retest["state"] == "finished" and pair(retest["after"]) == ("healthy", 1400), retest


def the_pass_finishes():
    def reading():
        return pair(call(200, "GET", f"/paths/{lossy}", admin))

    with traffic("lossy"):
        assert reading() == ("inconsistent", None)
        sql("alter table path disable trigger user; update path set review_at = now(); alter table path enable trigger user")
        began = time.monotonic()
        wait_until("the pass", 120, lambda: reading() == ("healthy", 1400))
        print(f"the pass took {time.monotonic() - began:.3f} s")

    found = call(200, "GET", "/paths?" + urlencode({"filter": 'probes.any(outcome = "vanished")'}), admin)
    assert [path["id"] for path in found["items"]] == [lossy]
    assert int(sql("select count(*) from probe")) > 18_200_000


with running(program=os.environ.get("EARLIER_PROGRAM")):
    admin = with_core_stack()
    first, second = add_agent(admin, "edge1"), add_agent(admin, "edge2")
    for number in range(300):
        probe(second, str(number), 1200)
    retested = probe(first, "retested", 1200)
    call(201, "POST", "/retests", admin, {"path_ids": [retested], "reason": "CHG-1"})
    probe(first, "lossy", 1100, "vanished")
    lossy = probe(first, "lossy", 1200)

without_triggers(f"""
    delete from probe where path_id = {lossy};
    insert into probe (path_id, size, outcome, logged_at)
    select {lossy}, case age when {THREE_DAYS} then 1100 else 1200 end,
      case age when {THREE_DAYS} then 'vanished' else 'arrived' end, now() - age * interval '1 s'
    from generate_series(15600000, 1, -1) age;
    insert into probe (path_id, size, outcome, logged_at)
    select {retested}, 1200, 'arrived', now() - age * interval '1 s' from generate_series(2600000, 1, -1) age""")
sql("vacuum analyze probe")

checks = {"retest": the_retest_finishes, "pass": the_pass_finishes}
began = time.monotonic()
with running():
    print(f"the server started in {time.monotonic() - began:.1f} s")
    for name in sys.argv[1:] or checks:
        checks[name]()
