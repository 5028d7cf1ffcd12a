#!/usr/bin/env python3
"""Sends the built server overlapping writes at once, and expects the right answers and no deadlock.

A deadlock inside one statement needs a real race, which a simulated test doesn't have. And its
tables are so small that Postgres takes almost any two writes for a conflict."""
import os, random, shutil, signal, subprocess, time
from concurrent.futures import ThreadPoolExecutor
from contextlib import contextmanager
from functools import partial
from threading import Timer
from harness import call, entry, psql, running_server, send_import

CALLERS = 4


def at_once(send, bodies):
    with ThreadPoolExecutor(len(bodies)) as pool:
        list(pool.map(send, bodies))


def lock_file(product, names):
    return [entry(product, "own", names)] + [entry(name, "borrowed", licenses=["MIT"]) for name in names]


def race_opposite_imports(dev):
    names = [f"lib{n}" for n in range(5_000)]
    for _ in range(3):
        at_once(partial(send_import, dev), [lock_file("web", names), lock_file("cli", names[::-1])])


def race_drawn_lists(counsel, dev):
    """Races each route whose body lists rows. What's left has to be one caller's list, whole."""
    rng = random.Random(1)

    def draw(names, size):
        return [rng.sample(names, size) for _ in range(CALLERS)]

    duties = [f"duty{n}" for n in range(1_000)]
    crosses = {"compiled_in": True, "run_separately": True, "build_only": True}
    for duty in duties:
        call(counsel, "PUT", f"/duties/{duty}", {"crosses": crosses, "needs_notice": False})

    for turn in range(6):
        lists = draw([f"pkg{turn // 2}-{n}" for n in range(1_500)], 1_000)  # New ones, and then old.
        at_once(partial(send_import, dev), [lock_file(f"app{n % 2}", names) for n, names in enumerate(lists)])
        for n in range(2):
            saved = [part["component"] for part in call(dev, "GET", f"/parts?container=app{n}")["items"]]
            assert saved in map(sorted, lists[n::2])

        lists = draw(duties[:40], 32)
        call(counsel, "PUT", "/licenses/MIT", {"duties": duties[:turn % 2], "notice": "text"})
        at_once(partial(call, counsel, "PUT", "/licenses/MIT"),
                [{"duties": names, "notice": "text"} for names in lists])
        assert call(dev, "GET", "/licenses/MIT")["duties"] in map(sorted, lists)

        lists = draw(duties, 900)
        call(counsel, "PUT", "/policy/Open", {"accepts": duties[:turn % 2]})
        at_once(partial(call, counsel, "PUT", "/policy/Open"), [{"accepts": names} for names in lists])
        assert call(dev, "GET", "/policy")["outgoing"][0]["accepts"] in map(sorted, lists)


@contextmanager
def stalled(lock, request):
    """Keeps a request waiting until the block ends, by a query that takes a lock and gives one row."""
    with ThreadPoolExecutor(1) as pool, subprocess.Popen(
            ["psql", os.environ["DATABASE_URL"], "-XAtq", "-v", "ON_ERROR_STOP=1"],
            stdin=subprocess.PIPE, stdout=subprocess.PIPE, text=True) as session:
        def ask(query):
            print(query, file=session.stdin, flush=True)
            return session.stdout.readline().strip()

        ask(f"begin; {lock};")
        reply = pool.submit(request)
        while ask("select count(*) from pg_locks where pg_backend_pid() = any(pg_blocking_pids(pid));") == "0":
            assert not reply.done(), "the request didn't wait"
            time.sleep(0.05)
        yield reply


def stalled_import(dev, entries, status):
    """Keeps an import waiting to save its first entry."""
    return stalled(f"select id from component where name = '{entries[0]['name']}' for update",
                   lambda: send_import(dev, entries, status))


def race_new_users(dev):
    """While an import that changes readline is under way, another team comes to use it through shell."""
    for way in ["import", "link", "origin"]:
        one, readline, shell, two = [f"{way}-{name}" for name in ["one", "readline", "shell", "two"]]
        for each in [entry(readline, "borrowed", licenses=["GPL"]), entry(shell, "borrowed", [readline]),
                     entry(one, "own", [readline]),
                     entry(two, "borrowed", [shell]) if way == "origin" else entry(two, "own")]:
            # These keep the four on different pages of each index, as in a database of real size.
            before, after = [[entry(f"{prefix}{n}", "borrowed", [f"{prefix}{n}"]) for n in range(600)]
                             for prefix in (each["name"][:-1], each["name"])]
            send_import(dev, before + [each] + after)

        taking = [entry(one, "own", [readline]), entry(readline, "borrowed", licenses=["MIT"])]
        with stalled_import(dev, taking, status=409) as reply:
            if way == "import":
                send_import(dev, [entry(two, "own", [shell])])
            elif way == "link":
                call(dev, "PUT", f"/components/{two}/parts/{shell}/compiled_in", status=204)
            else:
                call(dev, "PUT", f"/components/{two}", {"origin": "own"})
        assert f"{readline}, which {two} " in reply.result()["error"]


def race_changes_to_a_chain(dev):
    """Each import changes some of a chain that has no users, and so locks the rest of it too."""
    rng = random.Random(1)
    names = [f"link{n}" for n in range(1_500)]
    chain = [entry(name, "borrowed", names[n + 1:n + 2]) for n, name in enumerate(names)]
    send_import(dev, chain)
    for turn in range(3):
        at_once(partial(send_import, dev), [
            [{**each, "notice": f"{turn}-{n}"} for each in rng.sample(chain, 700)] for n in range(CALLERS)])


def race_releases(counsel, dev):
    """Releases race with each other, and then with a new part, its approval and a withdrawal."""
    names = [f"piece{n}" for n in range(1_200)]
    approval, releases = "/products/shop/under/Open/approval", "/products/shop/releases"
    call(counsel, "PUT", "/licenses/MIT", {"duties": [], "notice": "text"})
    send_import(dev, lock_file("shop", names))
    call(counsel, "PUT", approval)

    def release(label):
        return call(dev, "PUT", f"{releases}/{label}", {"outgoing": "Open"})

    with ThreadPoolExecutor(2 * CALLERS) as pool:
        for turn in range(3):
            made = list(pool.map(release, [f"{turn}.{n}" for n in range(CALLERS)] * 2))
            assert made[:CALLERS] == made[CALLERS:]
            listed = call(dev, "GET", releases)["items"][turn * CALLERS:]
            assert sorted(listed, key=lambda each: each["label"]) == made[:CALLERS]
            assert sorted(listed, key=lambda each: each["released_at"].rstrip("Z")) == listed

    with stalled("lock table release in share mode; select 1", lambda: release("late")) as reply:
        send_import(dev, [entry("piece0", "borrowed", ["added"], licenses=["MIT"]),
                          entry("added", "borrowed", licenses=["MIT"])])
        at_once(partial(call, counsel, "PUT", approval), [None] * CALLERS)
        call(counsel, "DELETE", approval, status=204)
    assert all(reply.result()[field] == made[0][field] for field in ["version", "approved_at"])
    assert call(dev, "GET", f"{releases}/late/changes?to=0.0")["items"] == []
    assert [each["component"] for each in call(dev, "GET", f"{releases}/late/changes")["items"]] == ["added"]


def race_removal(counsel, dev):
    """A product's removal begins while its first release is being saved."""
    call(dev, "PUT", "/components/brief", {"origin": "own"})
    call(counsel, "PUT", "/products/brief/under/Open/approval")
    with ThreadPoolExecutor(1) as pool, stalled(
            "lock table release in share mode; select 1",
            lambda: call(dev, "PUT", "/products/brief/releases/1", {"outgoing": "Open"})) as reply:
        call(counsel, "DELETE", "/products/brief/under/Open/approval", status=204)
        removal = pool.submit(call, dev, "DELETE", "/components/brief", status=409)
        time.sleep(0.5)
    removal.result()
    assert call(dev, "GET", "/products/brief/releases")["items"] == [reply.result()]


def pause_while_writing(server, counsel, dev):
    """Holds the server up in the middle of a write, as judging large products on a busy machine does."""
    for table, request in [("approval", (counsel, "PUT", "/products/shop/under/Open/approval")),
                           ("release", (dev, "PUT", "/products/shop/releases/slow", {"outgoing": "Open"}))]:
        with stalled(f"lock table {table}; select 1", lambda: call(*request)) as reply:
            server.send_signal(signal.SIGSTOP)
            Timer(5, server.send_signal, [signal.SIGCONT]).start()
        reply.result()


def count_deadlocks():
    """A connection's counts are only sure to be in once it has closed."""
    def count(column):
        return int(psql(f"select {column} from pg_stat_database where datname = current_database()"))

    for _ in range(300):
        if count("numbackends") == 1:
            return count("deadlocks")
        time.sleep(0.2)
    raise SystemExit("the server's connections didn't close")


def main():
    if not shutil.which("psql"):
        with open(os.environ["SKIP_FILE"], "w") as reason:
            return reason.write("it needs psql, to hold locks and count deadlocks")

    with running_server() as (server, counsel, dev):
        race_new_users(dev)
        race_changes_to_a_chain(dev)
        race_opposite_imports(dev)
        race_drawn_lists(counsel, dev)
        race_releases(counsel, dev)
        race_removal(counsel, dev)
        pause_while_writing(server, counsel, dev)

    deadlocks = count_deadlocks()
    assert deadlocks == 0, f"there were {deadlocks} deadlocks"


main()
