#!/usr/bin/env python3
"""Releases and compares the products that take the most memory. It needs psql. After `stet build`:

DATA=$(mktemp -d) PROGRAM=tmp/main PORT=8391 URL=http://127.0.0.1:8391 kit/bin/with-database slow/heaviest_releases.py"""
import os, sys

sys.path.insert(0, os.path.join(os.path.dirname(__file__), "..", "test"))
from harness import call, entry, psql, running_server, send_import
from largest_product import RELEASES, UNDER, enter_product, enter_rules, long_name


def approve_and_release(counsel, dev, label):
    call(counsel, "PUT", f"{UNDER}/approval")
    call(dev, "PUT", f"{RELEASES}/{label}", {"outgoing": "out0"})
    assert call(dev, "GET", f"{RELEASES}/{label}/notices") == call(dev, "GET", f"{UNDER}/notices")
    file = call(dev, "GET", f"{UNDER}/notices.txt")
    assert call(dev, "GET", f"{RELEASES}/{label}/notices.txt") == file.replace("for app", f"for app {label}", 1)
    assert len(call(dev, "GET", f"{RELEASES}/{label}/components")["items"]) == 100


def check_a_license_each(counsel, dev):
    """Each component gets a license of its own, with 32 duties. SQL saves 40,000 requests."""
    psql("""
        insert into license select name, 'text ' || id from component where origin = 'borrowed';
        insert into license_duty
        select name, duty from component, accepted_duty where origin = 'borrowed' and outgoing = 'out0';
        update component set licenses = array[name] where origin = 'borrowed';
        analyze component, license, license_duty""")
    approve_and_release(counsel, dev, "many")
    for path in [f"{RELEASES}/many/changes", f"{UNDER}/approval/changes"]:
        assert call(dev, "GET", path)["items"] == []


def check_longest_page(counsel, dev):
    """Every notice is as long as one may be, and JSON takes six bytes for each of its own."""
    def enter(edition):
        terms = {"duties": [long_name("duty", 0)], "notice": edition.ljust(100_000, "\x01")}
        call(counsel, "PUT", "/licenses/long", terms)
        for n in range(319):
            notice = f"{edition} {n}".ljust(100_000, "\x01")
            call(dev, "PUT", f"/components/lib{n}", {"origin": "borrowed", "licenses": ["long"], "notice": notice})
        send_import(dev, [entry("app", "own", [f"lib{n}" for n in range(319)])])

    enter("first")
    approve_and_release(counsel, dev, "first")
    enter("second")
    page = call(dev, "GET", f"{RELEASES}/first/changes")
    assert [item["change"] for item in page["items"]] == ["changed"] * 100
    assert call(dev, "GET", f"{UNDER}/approval/changes") == page
    approve_and_release(counsel, dev, "second")
    assert call(dev, "GET", f"{RELEASES}/first/changes?to=second") == page


def main():
    with running_server() as (_, counsel, dev):
        enter_product(dev, enter_rules(counsel))
        check_a_license_each(counsel, dev)
        check_longest_page(counsel, dev)


main()
