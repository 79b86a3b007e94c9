#!/usr/bin/env python3
"""Starts copies of the built server together, and removes an admin who's busy on all of them."""
import http.client
import json
import os
import subprocess
import threading
import time
from concurrent.futures import ThreadPoolExecutor

PASSWORD = "a password for this script"
STOLEN_STACK = {"link_mtu": 576, "layers": []}
servers = []


def connect(copy):
    return http.client.HTTPConnection("127.0.0.1", int(os.environ["PORT"]) + copy, timeout=60)


def headers_for(token):
    return {"content-type": "application/json", **({"authorization": "Bearer " + token} if token else {})}


def send(method, path, token=None, body=None, copy=0):
    connection = connect(copy)
    connection.request(method, path, None if body is None else json.dumps(body), headers_for(token))
    reply = connection.getresponse()
    text = reply.read()
    connection.close()
    return reply.status, json.loads(text) if "json" in reply.getheader("content-type", "") else text


def call(status, *request, **options):
    got, body = send(*request, **options)
    assert got == status, (request[:2], got, body)
    return body


def log_in(name):
    return call(200, "POST", "/login", body={"name": name, "password": PASSWORD})


def wait_until_up(copy):
    for _ in range(600):
        try:
            return call(200, "GET", "/healthz", copy=copy)
        except ConnectionError:
            time.sleep(0.1)
    raise TimeoutError("the server didn't start")


def start_copies(names):
    for name in names:
        port = str(int(os.environ["PORT"]) + len(servers))
        settings = {**os.environ, "ADMIN_NAME": name, "ADMIN_PASSWORD": PASSWORD, "PORT": port}
        servers.append(subprocess.Popen([os.environ["PROGRAM"]], env=settings))
    for copy in range(len(servers)):
        wait_until_up(copy)


def a_busy_thief_is_shut_out_of_every_copy(owner):
    thief = log_in("admin")
    call(201, "POST", "/stacks", thief["token"], {"name": "core", "link_mtu": 1500, "layers": []})

    # These writes begin while the session is good, and their bodies are held back until it isn't.
    body = json.dumps(STOLEN_STACK).encode()
    held = [connect(copy) for copy in range(len(servers))]
    for connection in held:
        headers = {**headers_for(thief["token"]), "content-length": str(len(body))}
        connection.request("PUT", "/stacks/core", body[:-1], headers)

    is_over = threading.Event()

    def keep_writing(copy):
        while not is_over.is_set():
            send("PUT", "/stacks/core", thief["token"], STOLEN_STACK, copy)

    with ThreadPoolExecutor(16) as pool:
        writers = [pool.submit(keep_writing, number % len(servers)) for number in range(16)]
        try:
            time.sleep(1)
            call(204, "DELETE", f"/engineers/{thief['id']}", owner)
            call(200, "PUT", "/stacks/core", owner, {"link_mtu": 1500, "layers": []})
        finally:
            is_over.set()
    for writer in writers:
        writer.result()

    for copy, connection in enumerate(held):
        connection.send(body[-1:])
        assert connection.getresponse().status == 401
        call(401, "PUT", "/stacks/core", thief["token"], STOLEN_STACK, copy)
        call(401, "POST", "/login", body={"name": "admin", "password": PASSWORD}, copy=copy)
    assert call(200, "GET", "/stacks/core", owner)["link_mtu"] == 1500


def only_one_can_remove_the_other(first, second):
    def remove(by, whom, copy):
        return send("DELETE", f"/engineers/{whom['id']}", by["token"], copy=copy)[0]

    with ThreadPoolExecutor(2) as pool:
        statuses = sorted(pool.map(remove, [first, second], [second, first], [1, 2]))

    # The earlier one gets 401 if they've been removed by then.
    assert statuses in ([204, 401], [204, 403]), statuses


try:
    start_copies(["admin"])
    start_copies(["bo", "cy"])
    bo, cy = log_in("bo"), log_in("cy")
    a_busy_thief_is_shut_out_of_every_copy(bo["token"])
    only_one_can_remove_the_other(bo, cy)
finally:
    for server in servers:
        server.terminate()
        server.wait()
