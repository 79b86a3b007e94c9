#!/usr/bin/env python3
"""Keeps the built server busy with slow searches, while an agent probes and an engineer ends a session."""
import select
import time
from concurrent.futures import ThreadPoolExecutor
from urllib.parse import urlencode

from harness import add_agent, call, connect, current_session, headers_for, log_in, probe, running, with_core_stack


def slow_searches_hold_up_nothing_else(admin):
    key = add_agent(admin, "edge1")
    targets = [f"{number:a>255}" for number in range(1000)]
    with ThreadPoolExecutor(4) as pool:
        list(pool.map(lambda target: probe(key, target, 1200, "vanished"), targets))

    # Each pattern nearly matches at every place in those targets, so a search takes many seconds.
    slow = " or ".join(f'target like "%{"a" * 120}b{number}%"' for number in range(150))
    for route in ("/paths", "/suspects.csv"):
        thief = log_in()["token"]
        stolen = current_session(thief)["id"]

        # That's twice as many as the server has connections to the database.
        searches = [connect() for _ in range(32)]
        for search in searches:
            search.request("GET", f"{route}?{urlencode({'filter': slow})}", None, headers_for(thief))
        time.sleep(1)

        probe(key, targets[0], 1200, "vanished")
        call(204, "DELETE", f"/sessions/{stolen}", admin)
        finished, _, _ = select.select([search.sock for search in searches], [], [], 0)
        assert not finished, f"a probe or the end of a session waited for a search of {route}"
        for search in searches:
            search.close()


with running():
    slow_searches_hold_up_nothing_else(with_core_stack())
