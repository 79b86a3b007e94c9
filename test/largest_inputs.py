#!/usr/bin/env python3
"""Sends the built server the largest inputs, and exports a long sheet."""
import csv
import io
import json
from concurrent.futures import ThreadPoolExecutor

from harness import add_agent, call, probe, running, with_core_stack

LARGEST = 2**63 - 1


def a_retest_searches_the_largest_stack(admin):
    call(201, "POST", "/stacks", admin, {"name": "widest", "link_mtu": LARGEST, "layers": []})
    key = add_agent(admin, "edge1", "nrt")
    path_id = probe(key, "", 1, stack="widest")
    call(201, "POST", "/retests", admin, {"path_ids": [path_id], "reason": "widest"})
    for _ in range(3 * 65):
        (wanted,) = call(200, "GET", "/wanted-probes", key)["items"]
        call(201, "POST", "/probes", key, {**wanted, "outcome": "arrived" if wanted["size"] < LARGEST else "vanished"})

    (retest,) = call(200, "GET", "/retests?reason=widest", admin)["items"]
    assert retest["after"] == {"status": "black_hole", "inferred_mtu": LARGEST - 1}, retest


def the_largest_inputs_work(admin):
    name, text = "n" * 64, "\U0001f573" * 255
    call(201, "POST", "/tunnel-types", admin, {"name": name, "overhead": 1})
    stack = {"name": name, "link_mtu": LARGEST, "layers": [name] * 100}
    call(400, "POST", "/stacks", admin, {**stack, "layers": [name] * 101})
    assert call(201, "POST", "/stacks", admin, stack)["effective_mtu"] == LARGEST - 100
    call(400, "PUT", f"/tunnel-types/{name}", admin, {"overhead": LARGEST})

    key = add_agent(admin, text, text)
    call(400, "POST", "/tunnel-types", admin, {"name": name + "n", "overhead": 1})
    call(400, "POST", "/agents", admin, {"host": text + "x", "site": "ams"})
    call(400, "POST", "/agents", admin, {"host": "edge1", "site": text + "x"})
    call(400, "POST", "/probes", key, {"stack": name, "target": text + "x", "size": 1, "outcome": "arrived"})

    # A body that's 64 KiB is read, and then refused for its name.
    padding = 65536 - len(json.dumps({"name": "", "overhead": 1}))
    call(400, "POST", "/tunnel-types", admin, {"name": "n" * padding, "overhead": 1})
    call(413, "POST", "/tunnel-types", admin, {"name": "n" * (padding + 1), "overhead": 1})

    for size, outcome in [(LARGEST - 1, "arrived"), (LARGEST, "vanished")]:
        probe(key, text, size, outcome, stack=name)
    (row,) = csv.DictReader(io.StringIO(call(200, "GET", f"/suspects.csv?stack={name}", admin)))
    assert (row["target"], row["inferred_mtu"]) == (text, str(LARGEST - 1)), row

    bounce = {"stack": name, "size": LARGEST, "outcome": "bounced"}
    for too_large in (LARGEST, LARGEST + 1):
        call(400, "POST", "/probes", key, {**bounce, "reported_mtu": too_large})
    path_id = probe(key, "", 1, stack=name)
    for reported, inferred in [(LARGEST - 1, LARGEST - 100), (LARGEST - 101, LARGEST - 101)]:
        call(201, "POST", "/probes", key, {**bounce, "reported_mtu": reported})
        path = call(200, "GET", f"/paths/{path_id}", admin)
        assert (path["evidence"]["smallest_reported"], path["inferred_mtu"]) == (reported, inferred), path


def a_long_sheet_has_every_suspect(admin):
    key = add_agent(admin, "edge2", "lhr")
    targets = [f"t{number:04}" for number in range(2500)]
    with ThreadPoolExecutor(4) as pool:
        list(pool.map(lambda target: probe(key, target, 1200, "vanished"), targets))

    sheet = csv.DictReader(io.StringIO(call(200, "GET", "/suspects.csv?site=lhr", admin)))
    assert [row["target"] for row in sheet] == targets


with running():
    token = with_core_stack()
    a_retest_searches_the_largest_stack(token)
    the_largest_inputs_work(token)
    a_long_sheet_has_every_suspect(token)
