"""Enters the largest product that the limits allow, as "app", for the scripts that need one."""
import shutil
from harness import KINDS, call, entry, psql, send_import

COMPONENTS, LINKS, OUTGOING = 20_000, 200_000, 50

# It's acceptable under out0, as under all but one of the outgoing licenses.
UNDER, RELEASES = "/products/app/under/out0", "/products/app/releases"


def long_name(prefix, number):
    return f"{prefix}{number:05}".ljust(200, "x")


def enter_rules(counsel):
    """Each license has 32 duties. All but the last license have one that no policy accepts."""
    duties = [long_name("duty", n) for n in range(33)]
    for n, duty in enumerate(duties):
        crosses = {"compiled_in": True, "run_separately": n % 2 == 0, "build_only": n % 4 < 2}
        call(counsel, "PUT", f"/duties/{duty}", {"crosses": crosses, "needs_notice": True})
    licenses = [long_name("license", n) for n in range(8)]
    for n, name in enumerate(licenses):
        terms = duties[:32] if n == 7 else duties[1:]
        call(counsel, "PUT", f"/licenses/{name}", {"duties": terms, "notice": str(n) * 100_000})
    call(counsel, "PUT", "/policy/refused", {"accepts": []})
    for n in range(OUTGOING - 1):
        call(counsel, "PUT", f"/policy/out{n}", {"accepts": duties[:32]})
    return licenses


def start_small(dev):
    """Leaves Postgres with the statistics of small tables, as it has just after a large import."""
    names = [f"small{n}" for n in range(60)]
    small = [entry(names[0], "borrowed", names[1:2], "build_only"), *(entry(name, "own") for name in names[1:]),
             entry("app", "own", names, "build_only")]
    send_import(dev, small)
    if shutil.which("psql"):
        psql("analyze")
    for _ in range(30):  # Postgres keeps a statement's plan once it has run a few times.
        send_import(dev, small)
        send_import(dev, [entry(names[0], "borrowed")], 409)
        assert len(call(dev, "GET", "/products/app")["acceptable"]) == OUTGOING


def enter_product(dev, licenses):
    """One chain runs through every component, and the other links lead back toward the product."""
    names = ["app"] + [long_name("c", n) for n in range(1, COMPONENTS)]
    entries = []
    for n, name in enumerate(names):
        parts = [{"component": names[(n + 1) % COMPONENTS], "link": "compiled_in"}]
        parts += [{"component": names[max(n - back, 0) if n >= 3 else n + back + 1], "link": kind}
                  for back in (1, 2, 3) for kind in KINDS]
        facts = {"origin": "borrowed", "licenses": licenses, "notice": f"(c) {n}".ljust(1_550, ".")}
        entries.append({"name": name, "parts": parts, **(facts if n else {"origin": "own"})})
    assert sum(len(each["parts"]) for each in entries) == LINKS

    send_import(dev, [entry(name, "borrowed") for name in names], overwrite=True)
    for start in range(0, COMPONENTS, 3_300):  # Each of these is close to the largest body.
        # Each changes what the product uses, so it has to list the product.
        send_import(dev, entries[:1] + entries[start + 1:start + 3_301])
    return names
