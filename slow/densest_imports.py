#!/usr/bin/env python3
"""Sends the built server the imports that have the most rows. After `stet build`:

DATA=$(mktemp -d) PROGRAM=tmp/main PORT=8391 URL=http://127.0.0.1:8391 kit/bin/with-database slow/densest_imports.py"""
import os, sys

sys.path.insert(0, os.path.join(os.path.dirname(__file__), "..", "test"))
from harness import call, entry, running_server, send_import
from largest_product import enter_product, enter_rules, start_small


def check_densest_imports(dev):
    """Short names fit the most rows into the largest body."""
    names = [f"{n:x}" for n in range(400_000)]
    many = [entry(name, "own") for name in names]
    send_import(dev, many)
    send_import(dev, [entry("wide", "own", names, "build_only")])
    call(dev, "GET", "/products/wide", status=422)

    borrowed = [entry(name, "borrowed") for name in names[:350_000]]
    assert send_import(dev, borrowed, 409)["code"] == "own_component"
    send_import(dev, borrowed, overwrite=True)
    assert "from 0, which wide " in send_import(dev, many, 409)["error"]


def main():
    with running_server() as (_, counsel, dev):
        licenses = enter_rules(counsel)
        start_small(dev)
        enter_product(dev, licenses)
        check_densest_imports(dev)


main()
