#!/usr/bin/env python3
"""Sends the built server the imports that have the most rows. After `stet build`:

DATA=$(mktemp -d) PROGRAM=tmp/main PORT=8391 URL=http://127.0.0.1:8391 kit/bin/with-database slow/densest_imports.py"""
import os, subprocess, sys

sys.path.insert(0, os.path.join(os.path.dirname(__file__), "..", "test"))
from largest import ADMIN, call, enter_product, enter_rules, start_small, wait_until_up


def check_densest_imports(dev):
    """Short names fit the most rows into the largest body."""
    many = [{"name": f"{n:x}", "origin": "own", "parts": []} for n in range(400_000)]
    call(dev, "POST", "/imports", {"components": many}, 204)
    parts = [{"component": entry["name"], "link": "build_only"} for entry in many]
    call(dev, "POST", "/imports", {"components": [{"name": "wide", "origin": "own", "parts": parts}]}, 204)
    call(dev, "GET", "/products/wide", status=422)

    borrowed = [{**entry, "origin": "borrowed"} for entry in many[:350_000]]
    assert call(dev, "POST", "/imports", {"components": borrowed}, 409)["code"] == "own_component"
    call(dev, "POST", "/imports", {"components": borrowed, "overwrite": True}, 204)
    assert "from 0, which wide " in call(dev, "POST", "/imports", {"components": many}, 409)["error"]


def main():
    server = subprocess.Popen([os.environ["PROGRAM"]], env={**os.environ, "ADMIN_TOKEN": ADMIN})
    try:
        wait_until_up()
        counsel = call(ADMIN, "PUT", "/accounts/cy", {"role": "counsel"})["token"]
        dev = call(ADMIN, "PUT", "/accounts/dev", {"role": "developer"})["token"]
        licenses = enter_rules(counsel)
        start_small(dev)
        enter_product(dev, licenses)
        check_densest_imports(dev)
    finally:
        server.terminate()
        server.wait()


if __name__ == "__main__":
    main()
