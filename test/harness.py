"""What the scripts in test/ and slow/ share: the built server, its callers, and their requests."""
import base64, json, os, subprocess, time, urllib.error, urllib.request
from collections import namedtuple
from contextlib import contextmanager

ADMIN = "an-admin-token-for-this-test"
KINDS = ["compiled_in", "run_separately", "build_only"]
opener = urllib.request.build_opener(urllib.request.ProxyHandler({}))

Server = namedtuple("Server", "process counsel dev")


@contextmanager
def running_server():
    """Runs the server until the block ends. It gives the process, and a token for each role."""
    process = subprocess.Popen([os.environ["PROGRAM"]], env={**os.environ, "ADMIN_TOKEN": ADMIN})
    try:
        wait_until_up()
        yield Server(process,
                     counsel=call(ADMIN, "PUT", "/accounts/cy", {"role": "counsel"})["token"],
                     dev=call(ADMIN, "PUT", "/accounts/dev", {"role": "developer"})["token"])
    finally:
        process.terminate()
        process.wait()


def wait_until_up():
    for _ in range(300):
        try:
            return opener.open(os.environ["URL"] + "/healthz")
        except OSError:
            time.sleep(0.2)
    raise SystemExit("the server didn't start")


def call(token, method, path, body=None, status=200):
    """Expects that status, and returns the reply's JSON or text. It prints how long a slow call took."""
    data = None if body is None else json.dumps(body).encode()
    headers = {"authorization": f"Bearer {token}", "content-type": "application/json"}
    began = time.time()
    try:
        reply = opener.open(urllib.request.Request(os.environ["URL"] + path, data, headers, method=method))
    except urllib.error.HTTPError as refusal:
        reply = refusal
    text = reply.read()
    if time.time() - began > 0.3:
        print(f"{time.time() - began:5.1f} s {len(text):9} bytes {method} {path[:60]}", flush=True)
    assert reply.status == status, (method, path[:60], reply.status, text[:300])
    if reply.headers["content-type"] == "text/plain; charset=utf-8":
        return text.decode()
    return json.loads(text) if text else None


def entry(name, origin, parts=(), link="compiled_in", **fields):
    """An entry of an import, with one kind of link to all of its parts."""
    return {"name": name, "origin": origin, "parts": [{"component": part, "link": link} for part in parts], **fields}


def send_import(dev, entries, status=204, **fields):
    return call(dev, "POST", "/imports", {"components": entries, **fields}, status)


def after(name):
    """The query for the page of findings, components or changes that follows this name."""
    return "after=" + base64.urlsafe_b64encode(name.encode()).decode().rstrip("=")


def psql(statements):
    """Runs them on the server's database, and returns what they print."""
    return subprocess.check_output(["psql", os.environ["DATABASE_URL"], "-XAtqc", statements], text=True)
