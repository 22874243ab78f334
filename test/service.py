"""What the scripts share: the built program, and calls to it."""
import contextlib
import json
import os
import subprocess
import time
import urllib.error
import urllib.request

ADMIN = "the governance group's token"
SLOW = 0.2  # A call that takes this many seconds is printed.


def call(token, method, path, body=None):
    request = urllib.request.Request(
        os.environ["URL"] + path,
        method=method,
        data=None if body is None else json.dumps(body).encode(),
        headers={"authorization": f"Bearer {token}", "content-type": "application/json"},
    )
    began = time.monotonic()
    try:
        with urllib.request.urlopen(request, timeout=300) as reply:
            status, text = reply.status, reply.read()
    except urllib.error.HTTPError as refusal:
        status, text = refusal.code, refusal.read()
    if time.monotonic() - began >= SLOW:
        print(f"{time.monotonic() - began:6.2f}s {status} {method} {path}", flush=True)
    return status, json.loads(text) if text else None


def ok(*request):
    status, body = call(*request)
    assert status < 300, (request[1:3], status, body)
    return body


def timed(*request):
    """Returns the reply's body, and how many seconds it took."""
    began = time.monotonic()
    return ok(*request), time.monotonic() - began


def sql(statements):
    command = ["psql", os.environ["DATABASE_URL"], "-qAt", "-v", "ON_ERROR_STOP=1", "-c", statements]
    return subprocess.check_output(command, text=True).splitlines()


def enrol(name, kind):
    party = ok(ADMIN, "POST", "/parties", {"name": name, "kind": kind})["id"]
    return party, ok(ADMIN, "POST", f"/parties/{party}/token")["token"]


def wait_until_healthy():
    for _ in range(600):
        try:
            return urllib.request.urlopen(os.environ["URL"] + "/healthz").close()
        except OSError:
            time.sleep(0.1)
    raise SystemExit("the server didn't start")


@contextlib.contextmanager
def running():
    """Runs the program, with its log in server.log."""
    with open("server.log", "w") as log:
        settings = {**os.environ, "ADMIN_TOKEN": ADMIN}
        server = subprocess.Popen([os.environ["PROGRAM"]], env=settings, stderr=log)
    try:
        wait_until_healthy()
        yield
    except BaseException:
        subprocess.run(["tail", "server.log"])
        raise
    finally:
        server.terminate()
        server.wait()


@contextlib.contextmanager
def running_afresh():
    """Runs it on new tables, whose statistics only change when the script runs `analyze`."""
    tables = "select tablename from pg_tables where schemaname = 'public'"
    sql("set client_min_messages = warning;" + "".join(f"drop table {each} cascade;" for each in sql(tables)))
    functions = "select oid::regprocedure from pg_proc where pronamespace = 'public'::regnamespace"
    sql("".join(f"drop function {each};" for each in sql(functions)))
    with running():
        sql("".join(f"alter table {each} set (autovacuum_enabled = false);" for each in sql(tables)))
        yield
