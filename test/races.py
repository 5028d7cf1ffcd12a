#!/usr/bin/env python3
"""Sends the built server overlapping writes at once, and expects all to succeed with no deadlock.

A deadlock inside one statement needs a real race, which a simulated test doesn't have."""
import json, os, shutil, subprocess, time, urllib.error, urllib.request
from concurrent.futures import ThreadPoolExecutor

ADMIN = "an-admin-token-for-this-test"
opener = urllib.request.build_opener(urllib.request.ProxyHandler({}))


def call(token, method, path, body):
    headers = {"authorization": f"Bearer {token}", "content-type": "application/json"}
    request = urllib.request.Request(os.environ["URL"] + path, json.dumps(body).encode(), headers, method=method)
    try:
        text = opener.open(request).read()
    except urllib.error.HTTPError as refusal:
        raise SystemExit(f"{method} {path} got {refusal.status}: {refusal.read()}")
    return json.loads(text) if text else None


def at_once(token, method, path, bodies):
    with ThreadPoolExecutor(len(bodies)) as pool:
        list(pool.map(lambda body: call(token, method, path, body), bodies))


def wait_until_up():
    for _ in range(300):
        try:
            return opener.open(os.environ["URL"] + "/healthz")
        except OSError:
            time.sleep(0.2)
    raise SystemExit("the server didn't start")


def lock_file(product, names):
    parts = [{"component": name, "link": "compiled_in"} for name in names]
    borrowed = [{"name": name, "origin": "borrowed", "licenses": ["MIT"], "parts": []} for name in names]
    return {"components": [{"name": product, "origin": "own", "parts": parts}] + borrowed}


def race_opposite_imports(dev):
    names = [f"lib{n}" for n in range(5_000)]
    for _ in range(3):
        at_once(dev, "POST", "/imports", [lock_file("web", names), lock_file("cli", names[::-1])])


def count_deadlocks():
    """A connection's counts are only sure to be in once it has closed."""
    def count(column):
        query = f"select {column} from pg_stat_database where datname = current_database()"
        return int(subprocess.check_output(["psql", os.environ["DATABASE_URL"], "-XAtc", query]))

    for _ in range(300):
        if count("numbackends") == 1:
            return count("deadlocks")
        time.sleep(0.2)
    raise SystemExit("the server's connections didn't close")


def main():
    if not shutil.which("psql"):
        with open(os.environ["SKIP_FILE"], "w") as reason:
            return reason.write("it needs psql, to count deadlocks")

    server = subprocess.Popen([os.environ["PROGRAM"]], env={**os.environ, "ADMIN_TOKEN": ADMIN})
    try:
        wait_until_up()
        dev = call(ADMIN, "PUT", "/accounts/dev", {"role": "developer"})["token"]
        race_opposite_imports(dev)
    finally:
        server.terminate()
        server.wait()

    deadlocks = count_deadlocks()
    assert deadlocks == 0, f"there were {deadlocks} deadlocks"


main()
