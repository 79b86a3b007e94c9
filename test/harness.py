"""What every script shares: running copies of the built server, and calling them."""
import contextlib
import http.client
import json
import os
import subprocess
import time

PASSWORD = "a password for this script"
_copies = []  # the running servers, numbered from 0


def wait_until(what, seconds, is_done):
    deadline = time.monotonic() + seconds
    while not is_done():
        assert time.monotonic() < deadline, f"waited {seconds} s for {what}"
        time.sleep(0.1)


def port_of(copy):
    return int(os.environ["PORT"]) + copy


def is_up(copy):
    with contextlib.suppress(ConnectionError):
        call(200, "GET", "/healthz", copy=copy)
        return True
    return False


@contextlib.contextmanager
def running(admins=("admin",), program=None):
    """Starts a copy for each ADMIN_NAME, all together. They're numbered after any that are already running."""
    first = len(_copies)
    try:
        for copy, name in enumerate(admins, first):
            settings = {**os.environ, "ADMIN_NAME": name, "ADMIN_PASSWORD": PASSWORD, "PORT": str(port_of(copy))}
            _copies.append(subprocess.Popen([program or os.environ["PROGRAM"]], env=settings))
        for copy in range(first, len(_copies)):
            wait_until("the server to start", 600, lambda: _copies[copy].poll() is not None or is_up(copy))
            assert _copies[copy].poll() is None, "the server ended as it started"
        yield
    finally:
        while len(_copies) > first:
            server = _copies.pop()
            server.terminate()
            server.wait()


def connect(copy=0, address=None):
    """`address` is the one to call from."""
    source = (address, 0) if address else None
    return http.client.HTTPConnection("127.0.0.1", port_of(copy), timeout=60, source_address=source)


def headers_for(token):
    return {"content-type": "application/json", **({"authorization": "Bearer " + token} if token else {})}


def send(method, path, token=None, body=None, copy=0, headers=None, address=None):
    """Returns the reply's status and its body, which is parsed if it's JSON."""
    connection = connect(copy, address)
    all_headers = {**headers_for(token), **(headers or {})}
    connection.request(method, path, None if body is None else json.dumps(body), all_headers)
    reply = connection.getresponse()
    text = reply.read().decode("utf-8-sig")
    connection.close()
    return reply.status, json.loads(text) if "json" in reply.getheader("content-type", "") else text


def call(status, method, path, *arguments, **options):
    """Like `send`, but the reply has to have that status, and only its body is returned."""
    got, body = send(method, path, *arguments, **options)
    assert got == status, (method, path, got, body)
    return body


def log_in(name="admin", **options):
    """Returns the engineer's account, with the new session's token."""
    return call(200, "POST", "/login", body={"name": name, "password": PASSWORD}, **options)


def current_session(token, copy=0):
    (session,) = [each for each in call(200, "GET", "/sessions", token, copy=copy)["items"] if each["is_current"]]
    return session


def with_core_stack():
    """Signs in the admin, who defines the stack "core", with an effective MTU of 1400. Returns their token."""
    admin = log_in()["token"]
    for name, overhead in [("ipsec", 76), ("gre", 24)]:
        call(201, "POST", "/tunnel-types", admin, {"name": name, "overhead": overhead})
    call(201, "POST", "/stacks", admin, {"name": "core", "link_mtu": 1500, "layers": ["ipsec", "gre"]})
    return admin


def register(admin, host, site="ams"):
    return call(201, "POST", "/agents", admin, {"host": host, "site": site})["id"]


def make_key(admin, agent_id):
    return call(201, "POST", f"/agents/{agent_id}/keys", admin, {"password": PASSWORD})["key"]


def add_agent(admin, host, site="ams"):
    """Returns the new agent's key."""
    return make_key(admin, register(admin, host, site))


def probe(key, target, size, outcome="arrived", reported_mtu=None, stack="core", copy=0):
    """Returns the id of the probe's path."""
    body = {"stack": stack, "target": target, "size": size, "outcome": outcome, "reported_mtu": reported_mtu}
    return call(201, "POST", "/probes", key, body, copy)["path_id"]


def pair(reading):
    return reading["status"], reading["inferred_mtu"]
