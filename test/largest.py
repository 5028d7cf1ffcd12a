#!/usr/bin/env python3
"""Runs the largest product that the limits allow through each route of the built server."""
import base64, json, os, shutil, subprocess, time, urllib.error, urllib.request

ADMIN = "an-admin-token-for-this-test"
COMPONENTS, LINKS, OUTGOING = 20_000, 200_000, 50
KINDS = ["compiled_in", "run_separately", "build_only"]
opener = urllib.request.build_opener(urllib.request.ProxyHandler({}))


def call(token, method, path, body=None, status=200):
    data = None if body is None else json.dumps(body).encode()
    headers = {"authorization": f"Bearer {token}", "content-type": "application/json"}
    began = time.time()
    try:
        reply = opener.open(urllib.request.Request(os.environ["URL"] + path, data, headers, method=method))
    except urllib.error.HTTPError as refusal:
        reply = refusal
    text = reply.read()
    if time.time() - began > 0.3:
        print(f"{time.time() - began:5.1f} s {len(text):9} bytes {method} {path[:60]}", flush=True)
    assert reply.status == status, (method, path[:60], reply.status, text[:300])
    if reply.headers["content-type"] == "text/plain; charset=utf-8":
        return text.decode()
    return json.loads(text) if text else None


def long_name(prefix, number):
    return f"{prefix}{number:05}".ljust(200, "x")


def wait_until_up():
    for _ in range(300):
        try:
            return opener.open(os.environ["URL"] + "/healthz")
        except OSError:
            time.sleep(0.2)
    raise SystemExit("the server didn't start")


def enter_rules(counsel):
    """Each license has 32 duties. All but the last license have one that no policy accepts."""
    duties = [long_name("duty", n) for n in range(33)]
    for n, duty in enumerate(duties):
        crosses = {"compiled_in": True, "run_separately": n % 2 == 0, "build_only": n % 4 < 2}
        call(counsel, "PUT", f"/duties/{duty}", {"crosses": crosses, "needs_notice": True})
    licenses = [long_name("license", n) for n in range(8)]
    for n, name in enumerate(licenses):
        terms = duties[:32] if n == 7 else duties[1:]
        call(counsel, "PUT", f"/licenses/{name}", {"duties": terms, "notice": str(n) * 100_000})
    call(counsel, "PUT", "/policy/refused", {"accepts": []})
    for n in range(OUTGOING - 1):
        call(counsel, "PUT", f"/policy/out{n}", {"accepts": duties[:32]})
    return licenses


def start_small(dev):
    """Leaves Postgres with the statistics of small tables, as it has just after a large import."""
    parts = [{"component": f"small{n}", "link": "build_only"} for n in range(60)]
    entries = [{"name": part["component"], "origin": "own", "parts": []} for part in parts]
    entries[0].update(origin="borrowed", parts=parts[1:2])
    small = {"components": entries + [{"name": "app", "origin": "own", "parts": parts}]}
    call(dev, "POST", "/imports", small, 204)
    if shutil.which("psql"):
        subprocess.run(["psql", os.environ["DATABASE_URL"], "-qc", "analyze"], check=True)
    for _ in range(30):  # Postgres keeps a statement's plan once it has run a few times.
        call(dev, "POST", "/imports", small, 204)
        call(dev, "POST", "/imports", {"components": [{**entries[0], "parts": []}]}, 409)
        assert len(call(dev, "GET", "/products/app")["acceptable"]) == OUTGOING


def enter_product(dev, licenses):
    """One chain runs through every component, and the other links lead back toward the product."""
    names = ["app"] + [long_name("c", n) for n in range(1, COMPONENTS)]
    entries = []
    for n, name in enumerate(names):
        parts = [{"component": names[(n + 1) % COMPONENTS], "link": "compiled_in"}]
        parts += [{"component": names[max(n - back, 0) if n >= 3 else n + back + 1], "link": kind}
                  for back in (1, 2, 3) for kind in KINDS]
        facts = {"origin": "borrowed", "licenses": licenses, "notice": f"(c) {n}".ljust(1_550, ".")}
        entries.append({"name": name, "parts": parts, **(facts if n else {"origin": "own"})})
    assert sum(len(entry["parts"]) for entry in entries) == LINKS

    call(dev, "POST", "/imports", {"components": [
        {"name": name, "origin": "borrowed", "parts": []} for name in names], "overwrite": True}, 204)
    for start in range(0, COMPONENTS, 3_300):  # Each of these is close to the largest body.
        # Each changes what the product uses, so it has to list the product.
        call(dev, "POST", "/imports", {"components": entries[:1] + entries[start + 1:start + 3_301]}, 204)
    return names


def check_clashes(dev, names):
    """Takes from every component at once, and then from just the one at the end of the chain."""
    for taken in (names[:0:-1], names[-1:]):
        bare = [{"name": name, "origin": "borrowed", "parts": []} for name in taken]
        refusal = call(dev, "POST", "/imports", {"components": bare}, 409)
        assert refusal["field"] == "components[0]" and f"{names[-1]}, which app " in refusal["error"]


def check_reports(counsel, dev, licenses, names):
    summary = call(dev, "GET", "/products/app")
    assert len(summary["acceptable"]) == OUTGOING - 1
    assert summary["refused"] == [{"outgoing": "refused", "objections": COMPONENTS - 1}]

    assert len(call(dev, "GET", "/products/app/under/refused/objections")["items"]) > 1
    after = base64.urlsafe_b64encode(names[-2].encode()).decode().rstrip("=")  # To skip to the last page.
    [deepest] = call(dev, "GET", f"/products/app/under/refused/objections?after={after}")["items"]
    assert len(deepest["chains"][0]["links"]) > COMPONENTS - 10
    findings = call(dev, "GET", "/products/app/under/out0/findings")
    assert findings["items"][0]["license"] == licenses[7]

    notices = call(dev, "GET", "/products/app/under/out0/notices")["notices"]
    assert len({notice["text"] for notice in notices}) == len(notices) == COMPONENTS
    call(counsel, "PUT", f"/products/app/under/out0/approval?version={findings['version']}")
    assert call(dev, "GET", "/products/app/under/out0/approval")["standing"] == "current"
    assert len(call(dev, "GET", "/parts")["items"]) == 1_000


def check_notice_file(dev, license, names):
    lines = [f"* {name} ({license})\n" for name in names[1:]]
    copyrights = [f"\n{line}\n" + f"(c) {n}".ljust(1_550, ".") + "\n" for n, line in enumerate(lines, 1)]
    assert call(dev, "GET", "/products/app/under/out0/notices.txt") == "".join([
        "Third-party notices for app\n\n== Copyright notices ==\n", *copyrights,
        "\n== License texts ==\n\n", *lines, "\n", "7" * 100_000, "\n"])


def check_limits(counsel, dev, names):
    def expect_too_large(what):
        assert what in call(dev, "GET", "/products/app", status=422)["error"]
        assert what in call(dev, "GET", "/products/app/under/out0/notices.txt", status=422)["error"]

    call(dev, "PUT", f"/components/app/parts/{names[-1]}/build_only", status=204)
    expect_too_large("links")
    call(counsel, "PUT", "/products/app/under/out1/approval", status=422)
    for n in range(3):
        call(counsel, "PUT", f"/licenses/extra{n}", {"duties": [], "notice": "x" * 100_000})
    call(dev, "PUT", f"/components/{names[1]}",
         {"origin": "borrowed", "licenses": [f"extra{n}" for n in range(3)]})
    expect_too_large("notices")
    call(dev, "PUT", "/components/extra", {"origin": "own"})
    call(dev, "PUT", "/components/app/parts/extra/build_only", status=204)
    expect_too_large("components")


def main():
    server = subprocess.Popen([os.environ["PROGRAM"]], env={**os.environ, "ADMIN_TOKEN": ADMIN})
    try:
        wait_until_up()
        counsel = call(ADMIN, "PUT", "/accounts/cy", {"role": "counsel"})["token"]
        dev = call(ADMIN, "PUT", "/accounts/dev", {"role": "developer"})["token"]
        licenses = enter_rules(counsel)
        start_small(dev)
        names = enter_product(dev, licenses)
        check_clashes(dev, names)
        check_reports(counsel, dev, licenses, names)
        check_notice_file(dev, licenses[7], names)
        check_limits(counsel, dev, names)
    finally:
        server.terminate()
        server.wait()


if __name__ == "__main__":
    main()
