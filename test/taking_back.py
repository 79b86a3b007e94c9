#!/usr/bin/env python3
"""Starts copies of the built server together, and removes an admin who's busy on all of them."""
import json
import threading
import time
from concurrent.futures import ThreadPoolExecutor

from harness import PASSWORD, call, connect, headers_for, log_in, running, send

COPIES = 3
STOLEN_STACK = {"link_mtu": 576, "layers": []}


def a_busy_thief_is_shut_out_of_every_copy(owner):
    thief = log_in("admin")
    call(201, "POST", "/stacks", thief["token"], {"name": "core", "link_mtu": 1500, "layers": []})

    # These writes begin while the session is good, and their bodies are held back until it isn't.
    body = json.dumps(STOLEN_STACK).encode()
    held = [connect(copy) for copy in range(COPIES)]
    for connection in held:
        headers = {**headers_for(thief["token"]), "content-length": str(len(body))}
        connection.request("PUT", "/stacks/core", body[:-1], headers)

    is_over = threading.Event()

    def keep_writing(copy):
        while not is_over.is_set():
            send("PUT", "/stacks/core", thief["token"], STOLEN_STACK, copy)

    with ThreadPoolExecutor(16) as pool:
        writers = [pool.submit(keep_writing, number % COPIES) for number in range(16)]
        try:
            time.sleep(1)
            call(204, "DELETE", f"/engineers/{thief['id']}", owner)
            call(200, "PUT", "/stacks/core", owner, {"link_mtu": 1500, "layers": []})
        finally:
            is_over.set()
    for writer in writers:
        writer.result()

    for copy, connection in enumerate(held):
        connection.send(body[-1:])
        assert connection.getresponse().status == 401
        call(401, "PUT", "/stacks/core", thief["token"], STOLEN_STACK, copy)
        call(401, "POST", "/login", body={"name": "admin", "password": PASSWORD}, copy=copy)
    assert call(200, "GET", "/stacks/core", owner)["link_mtu"] == 1500


def only_one_can_remove_the_other(first, second):
    def remove(by, whom, copy):
        return send("DELETE", f"/engineers/{whom['id']}", by["token"], copy=copy)[0]

    with ThreadPoolExecutor(2) as pool:
        statuses = sorted(pool.map(remove, [first, second], [second, first], [1, 2]))

    # The earlier one gets 401 if they've been removed by then.
    assert statuses in ([204, 401], [204, 403]), statuses


with running(["admin"]), running(["bo", "cy"]):
    bo, cy = log_in("bo"), log_in("cy")
    a_busy_thief_is_shut_out_of_every_copy(bo["token"])
    only_one_can_remove_the_other(bo, cy)
