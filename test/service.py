"""Starts the built program and calls it, for the scripts beside this file."""
import contextlib
import json
import math
import os
import shutil
import subprocess
import sys
import time
import urllib.error
import urllib.request

ADMIN_TOKEN = "the-admin-token-for-scripts"
opener = urllib.request.build_opener(urllib.request.ProxyHandler({}))


class Server:
    def __init__(self, port):
        self.url = f"http://127.0.0.1:{port}"

    def call(self, method, path, body=None):
        """Returns the status and the JSON of the admin's request."""
        data = None if body is None else json.dumps(body).encode()
        headers = {"authorization": f"Bearer {ADMIN_TOKEN}", "content-type": "application/json"}
        try:
            reply = opener.open(urllib.request.Request(self.url + path, data, headers, method=method), timeout=600)
        except urllib.error.HTTPError as refused:
            reply = refused
        with reply:
            return reply.status, json.load(reply)

    def get(self, path):
        status, reply = self.call("GET", path)
        assert status == 200, (path, status, reply)
        return reply

    def post(self, path, body):
        status, reply = self.call("POST", path, body)
        assert status in (200, 201), (path, status, reply)
        return reply

    def timed_post(self, path, body, policies, most_seconds=math.inf):
        """Sends a regrouping or a preview, and prints how long it took for that many policies."""
        began = time.monotonic()
        reply = self.post(path, body)
        seconds = time.monotonic() - began
        print(f"{path} took {seconds:.1f} s for {policies} policies", flush=True)
        assert seconds < most_seconds
        return reply

    def add_home(self, number, adjuster_id, area):
        """Returns the ids of a new policy, whose deductible is $1,000, and of its property."""
        terms = {"number": number, "holder": "A. Holder", "deductible_cents": 100_000, "adjuster_id": adjuster_id}
        policy_id = self.post("/policies", terms)["id"]
        return policy_id, self.post(f"/policies/{policy_id}/properties", {"address": "1 Elm Road", "area": area})["id"]


@contextlib.contextmanager
def running(copy=0):
    port = int(os.environ["PORT"]) + copy
    settings = {**os.environ, "PORT": str(port), "ADMIN_TOKEN": ADMIN_TOKEN}
    log = f"server-{copy}.log"
    with open(log, "w") as output:
        process = subprocess.Popen([os.environ["PROGRAM"]], env=settings, stdout=output, stderr=output)
    try:
        server = Server(port)
        server.pid = process.pid
        deadline = time.monotonic() + 60
        while not is_up(server):
            assert process.poll() is None and time.monotonic() < deadline, "the server didn't start"
            time.sleep(0.1)
        yield server
    except BaseException:
        print("".join([line for line in open(log) if "audit" not in line][-20:]))
        raise
    finally:
        process.terminate()
        process.wait()


def is_up(server):
    try:
        opener.open(server.url + "/healthz", timeout=5).close()
        return True
    except OSError:
        return False


def skip_without_psql():
    if not shutil.which("psql"):
        with open(os.environ["SKIP_FILE"], "w") as skip:
            skip.write("psql isn't installed")
        sys.exit(0)


def start_psql():
    """A session on the server's database, which ends at its first error."""
    command = ["psql", os.environ["DATABASE_URL"], "-XqAt", "-v", "ON_ERROR_STOP=1"]
    return subprocess.Popen(command, text=True, stdin=subprocess.PIPE, stdout=subprocess.PIPE, stderr=subprocess.STDOUT)


def sql(statements):
    """Returns what the statements printed."""
    session = start_psql()
    output, _ = session.communicate(statements)
    assert session.returncode == 0, output
    return output.strip()


def load_claims(policies, areas, adjuster_id):
    """Adds policies in the areas Z0 and up. Each has a $5,000 claim on the 1st and a $3,000 one on the 5th, with no event yet."""
    sql(f"""
        with policies as (
          insert into policy (number, number_key, holder, deductible_cents, adjuster_id)
            select 'HO-' || n, 'ho-' || n, 'A. Holder', 100000, {adjuster_id} from generate_series(1, {policies}) n returning id),
        properties as (
          insert into property (policy_id, address, address_key, area)
            select id, '1 Elm Road', '1 elm road', 'Z' || id % {areas} from policies returning id, policy_id)
        insert into claim (policy_id, property_id, loss_date, damage, amount_cents, description, recorded_by)
          select policy_id, id, day::date, damage, cents, '', {adjuster_id} from properties,
            (values ('2026-03-01', 'roof', 500000), ('2026-03-05', 'walls', 300000)) loss (day, damage, cents);
        """)


def event(name, areas, first, last):
    """An event on some days of March 2026."""
    return {"name": name, "areas": areas, "first_day": march(first), "last_day": march(last)}


def march(day):
    return f"2026-03-{day:02}"
