"""What the scripts about long histories share. They save old probes with psql, since logging them would take days."""
import contextlib
import http.client
import json
import os
import subprocess
import time

PASSWORD = "a password for this script"


def call(status, method, path, token=None, body=None):
    connection = http.client.HTTPConnection("127.0.0.1", int(os.environ["PORT"]), timeout=60)
    headers = {"content-type": "application/json", **({"authorization": "Bearer " + token} if token else {})}
    connection.request(method, path, None if body is None else json.dumps(body), headers)
    reply = connection.getresponse()
    text = reply.read()
    connection.close()
    assert reply.status == status, (method, path, reply.status, text)
    return json.loads(text) if "json" in reply.getheader("content-type", "") else text


def sql(statements):
    command = ["psql", "-XqAt", "-v", "ON_ERROR_STOP=1", os.environ["DATABASE_URL"], "-c", statements]
    return subprocess.run(command, check=True, stdout=subprocess.PIPE, text=True).stdout.strip()


def wait_until(what, seconds, is_done):
    deadline = time.monotonic() + seconds
    while not is_done():
        assert time.monotonic() < deadline, f"waited {seconds} s for {what}"
        time.sleep(0.1)


def is_up():
    with contextlib.suppress(ConnectionError):
        call(200, "GET", "/healthz")
        return True


@contextlib.contextmanager
def running(program):
    server = subprocess.Popen([program], env={**os.environ, "ADMIN_NAME": "admin", "ADMIN_PASSWORD": PASSWORD})
    try:
        wait_until("the server to start", 600, is_up)
        yield
    finally:
        server.terminate()
        server.wait()


def with_core_stack():
    """Signs in the admin, who defines the stack "core", with an effective MTU of 1400."""
    admin = call(200, "POST", "/login", body={"name": "admin", "password": PASSWORD})["token"]
    for name, overhead in [("ipsec", 76), ("gre", 24)]:
        call(201, "POST", "/tunnel-types", admin, {"name": name, "overhead": overhead})
    call(201, "POST", "/stacks", admin, {"name": "core", "link_mtu": 1500, "layers": ["ipsec", "gre"]})
    return admin


def add_agent(admin, host):
    agent = call(201, "POST", "/agents", admin, {"host": host, "site": "ams"})
    return call(201, "POST", f"/agents/{agent['id']}/keys", admin, {"password": PASSWORD})["key"]


def probe(key, target, size, outcome="arrived", reported_mtu=None):
    """Returns the id of the probe's path."""
    body = {"stack": "core", "target": target, "size": size, "outcome": outcome, "reported_mtu": reported_mtu}
    return call(201, "POST", "/probes", key, body)["path_id"]


def without_triggers(statements):
    sql(f"""
        alter table probe disable trigger user, drop constraint probe_path_id_fkey;
        {statements};
        alter table probe enable trigger user, add foreign key (path_id) references path""")


def pair(reading):
    return reading["status"], reading["inferred_mtu"]
