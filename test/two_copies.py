#!/usr/bin/env python3
"""Races agents and engineers against two copies of the built server."""
import time
from concurrent.futures import ThreadPoolExecutor
from urllib.parse import urlencode

from harness import (
    add_agent, call, current_session, log_in, make_key, pair, probe, register, running, send, with_core_stack,
)


def every_racing_probe_counts(admin):
    key = add_agent(admin, "edge1")

    def log(size):
        return probe(key, "", size, "arrived" if size <= 1380 else "vanished", copy=size % 2)

    with ThreadPoolExecutor(32) as pool:
        (path_id,) = set(pool.map(log, range(1000, 1500)))

    path = call(200, "GET", f"/paths/{path_id}", admin)
    assert pair(path) == ("black_hole", 1380), path
    assert path["evidence"]["smallest_vanished"] == 1381, path
    assert len(call(200, "GET", f"/paths/{path_id}/probes", admin)["items"]) == 500


def the_smallest_racing_report_is_used(admin):
    key = add_agent(admin, "edge2")
    path_id = probe(key, "", 1000)
    with ThreadPoolExecutor(16) as pool:
        list(pool.map(lambda mtu: probe(key, "", 1476, "bounced", mtu, copy=mtu % 2), range(1475, 1275, -1)))

    path = call(200, "GET", f"/paths/{path_id}", admin)
    assert pair(path) == ("healthy", 1276), path


def racing_repeats_are_logged_once(admin):
    agent_id = register(admin, "edge3")
    keys = [make_key(admin, agent_id) for _ in range(2)]
    arrival = {"stack": "core", "size": 1200, "outcome": "arrived"}

    # Each probe goes to both copies at once, with a different one of the agent's keys.
    def log_with_both_keys(attempt):
        number, copy = divmod(attempt, 2)
        return call(201, "POST", "/probes", keys[copy], arrival, copy, {"idempotency-key": str(number) * 4000})

    with ThreadPoolExecutor(16) as pool:
        replies = list(pool.map(log_with_both_keys, range(200)))

    assert replies[0::2] == replies[1::2]

    # Then with the same agent key, and a null report in just one of the two.
    def log_with_one_key(attempt):
        number, copy = divmod(attempt, 2)
        body = {**arrival, "target": "fra", **({"reported_mtu": None} if copy else {})}
        return call(201, "POST", "/probes", keys[0], body, copy, {"idempotency-key": f"fra{number}"})

    with ThreadPoolExecutor(16) as pool:
        twins = list(pool.map(log_with_one_key, range(200)))

    assert twins[0::2] == twins[1::2]
    assert len(call(200, "GET", f"/paths/{twins[0]['path_id']}/probes", admin)["items"]) == 100
    call(400, "POST", "/probes", keys[0], arrival, headers={"idempotency-key": ""})
    assert len(call(200, "GET", f"/paths/{replies[0]['path_id']}/probes", admin)["items"]) == 100


def every_page(route, token):
    page = call(200, "GET", route, token)
    items = page["items"]
    while page.get("next"):
        page = call(200, "GET", route + "&" + urlencode({"after": page["next"]}), token)
        items += page["items"]
    return items


def the_most_retests_open_and_finish_on_busy_paths(admin):
    call(201, "POST", "/stacks", admin, {"name": "narrow", "link_mtu": 70, "layers": []})
    key, reason = add_agent(admin, "edge4", "nrt"), "\U0001f573" * 255

    def log(number, size, outcome):
        return probe(key, str(number), size, outcome, stack="narrow", copy=number % 2)

    with ThreadPoolExecutor(4) as pool:
        path_ids = list(pool.map(lambda number: log(number, 70, "vanished"), range(1001)))
    call(400, "POST", "/retests", admin, {"path_ids": path_ids, "reason": reason})
    path_ids = path_ids[999::-1]

    # The agent goes on probing those same paths while the retests are opened.
    opened = []

    def keep_busy(number):
        while not opened:
            log(number, 1, "arrived")
            number = (number + 8) % 1000

    with ThreadPoolExecutor(8) as pool:
        busy = pool.map(keep_busy, range(8))
        try:
            time.sleep(0.5)
            retests = call(201, "POST", "/retests", admin, {"path_ids": path_ids, "reason": reason})["items"]
        finally:
            opened.append(True)
        list(busy)

    assert [retest["path_id"] for retest in retests] == path_ids
    wanted = every_page("/wanted-probes?limit=100", key)
    assert wanted == [{"stack": "narrow", "target": str(n), "size": 70} for n in range(999, -1, -1)]

    # A hundred are answered, each by three probes at once, and a new MTU cancels the rest.
    def answer(asked):
        log(int(asked["target"]), asked["size"], "arrived" if asked["size"] < 70 else "bounced")

    with ThreadPoolExecutor(16) as pool:
        for size in (70, 68, 69):
            wanted = call(200, "GET", "/wanted-probes", key)["items"]
            assert [each["size"] for each in wanted] == [size] * 100
            list(pool.map(answer, [each for each in wanted for _ in range(3)]))

    call(200, "PUT", "/stacks/narrow", admin, {"link_mtu": 69, "layers": []})
    ended = every_page("/retests?" + urlencode({"reason": reason}), admin)
    results = [("cancelled", None)] * 900 + [("finished", {"status": "healthy", "inferred_mtu": 69})] * 100
    assert [(retest["state"], retest["after"]) for retest in ended] == results


def racing_requests_open_each_retest_once(admin):
    key = add_agent(admin, "edge5", "nrt")
    path_ids = [probe(key, str(number), 1200) for number in range(100)]

    # Each path is sent to both copies at once.
    def try_to_open(attempt):
        number, copy = divmod(attempt, 2)
        _, reply = send("POST", "/retests", admin, {"path_ids": [path_ids[number]], "reason": "race"}, copy)
        return "opened" if "items" in reply else reply.get("code")

    with ThreadPoolExecutor(8) as pool:
        results = list(pool.map(try_to_open, range(200)))

    for both in zip(results[0::2], results[1::2]):
        assert set(both) == {"opened", "already_open"}, both
    assert len(every_page("/wanted-probes?limit=7", key)) == 100


def an_ended_session_is_dead_on_both_copies(admin):
    thief = log_in()["token"]
    stolen = current_session(thief, copy=1)["id"]
    call(204, "DELETE", f"/sessions/{stolen}", admin)
    for copy in (0, 1):
        call(401, "DELETE", "/stacks/core", thief, copy=copy)


def log_in_from(address, headers, copy):
    return log_in(address=address, headers=headers, copy=copy)["token"]


def origin_of(token, copy):
    session = current_session(token, copy)
    return session["address"], session["user_agent"], session["device"]


def a_thiefs_session_shows_its_own_address():
    mine = log_in_from("127.0.0.1", {"user-agent": "curl/8.5.0"}, 0)
    thief = log_in_from("127.0.0.2", {"user-agent": "python-requests/2.31", "x-forwarded-for": "192.0.2.9"}, 0)
    longest = log_in_from("127.0.0.1", {"user-agent": b"\xff" * 30_000}, 0)
    for copy in (0, 1):
        assert origin_of(mine, copy) == ("127.0.0.1", "curl/8.5.0", "")
        assert origin_of(thief, copy) == ("127.0.0.2", "python-requests/2.31", "")
        assert origin_of(longest, copy) == ("127.0.0.1", "\xff" * 255, "")


def racing_logins_each_show_their_own_origin():
    origins = [(f"127.0.0.{1 + number % 4}", f"agent {number // 2}", "") for number in range(20)]
    for _ in range(3):
        with ThreadPoolExecutor(20) as pool:
            tokens = list(pool.map(lambda n: log_in_from(origins[n][0], {"user-agent": origins[n][1]}, n % 2), range(20)))
        assert [origin_of(token, 0) for token in tokens] == origins


with running(["admin", "admin"]):
    token = with_core_stack()
    every_racing_probe_counts(token)
    the_smallest_racing_report_is_used(token)
    racing_repeats_are_logged_once(token)
    the_most_retests_open_and_finish_on_busy_paths(token)
    racing_requests_open_each_retest_once(token)
    an_ended_session_is_dead_on_both_copies(token)
    a_thiefs_session_shows_its_own_address()
    racing_logins_each_show_their_own_origin()
