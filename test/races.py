#!/usr/bin/env python3
"""Sends the built server overlapping writes at once, and expects all to succeed with no deadlock.

A deadlock inside one statement needs a real race, which a simulated test doesn't have."""
import json, os, random, shutil, subprocess, time, urllib.error, urllib.request
from concurrent.futures import ThreadPoolExecutor

ADMIN = "an-admin-token-for-this-test"
CALLERS = 4
opener = urllib.request.build_opener(urllib.request.ProxyHandler({}))


def call(token, method, path, body=None):
    data = None if body is None else json.dumps(body).encode()
    headers = {"authorization": f"Bearer {token}", "content-type": "application/json"}
    request = urllib.request.Request(os.environ["URL"] + path, data, headers, method=method)
    try:
        text = opener.open(request).read()
    except urllib.error.HTTPError as refusal:
        raise SystemExit(f"{method} {path} got {refusal.status}: {refusal.read()}")
    return json.loads(text) if text else None


def at_once(token, method, path, bodies):
    with ThreadPoolExecutor(len(bodies)) as pool:
        list(pool.map(lambda body: call(token, method, path, body), bodies))


def wait_until_up():
    for _ in range(300):
        try:
            return opener.open(os.environ["URL"] + "/healthz")
        except OSError:
            time.sleep(0.2)
    raise SystemExit("the server didn't start")


def lock_file(product, names):
    parts = [{"component": name, "link": "compiled_in"} for name in names]
    borrowed = [{"name": name, "origin": "borrowed", "licenses": ["MIT"], "parts": []} for name in names]
    return {"components": [{"name": product, "origin": "own", "parts": parts}] + borrowed}


def race_opposite_imports(dev):
    names = [f"lib{n}" for n in range(5_000)]
    for _ in range(3):
        at_once(dev, "POST", "/imports", [lock_file("web", names), lock_file("cli", names[::-1])])


def race_drawn_lists(counsel, dev):
    """Races each route whose body lists rows. What's left has to be one caller's list, whole."""
    rng = random.Random(1)

    def draw(names, size):
        return [rng.sample(names, size) for _ in range(CALLERS)]

    duties = [f"duty{n}" for n in range(1_000)]
    crosses = {"compiled_in": True, "run_separately": True, "build_only": True}
    for duty in duties:
        call(counsel, "PUT", f"/duties/{duty}", {"crosses": crosses, "needs_notice": False})

    for turn in range(6):
        lists = draw([f"pkg{turn // 2}-{n}" for n in range(1_500)], 1_000)  # New ones, and then old.
        at_once(dev, "POST", "/imports", [lock_file(f"app{n % 2}", names) for n, names in enumerate(lists)])
        for n in range(2):
            saved = [part["component"] for part in call(dev, "GET", f"/parts?container=app{n}")["items"]]
            assert saved in map(sorted, lists[n::2])

        lists = draw(duties[:40], 32)
        call(counsel, "PUT", "/licenses/MIT", {"duties": duties[:turn % 2], "notice": "text"})
        at_once(counsel, "PUT", "/licenses/MIT", [{"duties": names, "notice": "text"} for names in lists])
        assert call(dev, "GET", "/licenses/MIT")["duties"] in map(sorted, lists)

        lists = draw(duties, 900)
        call(counsel, "PUT", "/policy/Open", {"accepts": duties[:turn % 2]})
        at_once(counsel, "PUT", "/policy/Open", [{"accepts": names} for names in lists])
        assert call(dev, "GET", "/policy")["outgoing"][0]["accepts"] in map(sorted, lists)


def count_deadlocks():
    """A connection's counts are only sure to be in once it has closed."""
    def count(column):
        query = f"select {column} from pg_stat_database where datname = current_database()"
        return int(subprocess.check_output(["psql", os.environ["DATABASE_URL"], "-XAtc", query]))

    for _ in range(300):
        if count("numbackends") == 1:
            return count("deadlocks")
        time.sleep(0.2)
    raise SystemExit("the server's connections didn't close")


def main():
    if not shutil.which("psql"):
        with open(os.environ["SKIP_FILE"], "w") as reason:
            return reason.write("it needs psql, to count deadlocks")

    server = subprocess.Popen([os.environ["PROGRAM"]], env={**os.environ, "ADMIN_TOKEN": ADMIN})
    try:
        wait_until_up()
        dev = call(ADMIN, "PUT", "/accounts/dev", {"role": "developer"})["token"]
        counsel = call(ADMIN, "PUT", "/accounts/cy", {"role": "counsel"})["token"]
        race_opposite_imports(dev)
        race_drawn_lists(counsel, dev)
    finally:
        server.terminate()
        server.wait()

    deadlocks = count_deadlocks()
    assert deadlocks == 0, f"there were {deadlocks} deadlocks"


main()
