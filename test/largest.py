#!/usr/bin/env python3
"""Runs the largest product that the limits allow through each route of the built server."""
from harness import after, call, entry, running_server, send_import
from largest_product import COMPONENTS, OUTGOING, UNDER, enter_product, enter_rules, start_small


def check_clashes(dev, names):
    """Takes from every component at once, and then from just the one at the end of the chain."""
    for taken in (names[:0:-1], names[-1:]):
        bare = [entry(name, "borrowed") for name in taken]
        refusal = send_import(dev, bare, 409)
        assert refusal["field"] == "components[0]" and f"{names[-1]}, which app " in refusal["error"]


def check_reports(counsel, dev, licenses, names):
    summary = call(dev, "GET", "/products/app")
    assert len(summary["acceptable"]) == OUTGOING - 1
    assert summary["refused"] == [{"outgoing": "refused", "objections": COMPONENTS - 1}]

    assert len(call(dev, "GET", "/products/app/under/refused/objections")["items"]) > 1
    [deepest] = call(dev, "GET", f"/products/app/under/refused/objections?{after(names[-2])}")["items"]
    assert len(deepest["chains"][0]["links"]) > COMPONENTS - 10
    findings = call(dev, "GET", f"{UNDER}/findings")
    assert findings["items"][0]["license"] == licenses[7]

    notices = call(dev, "GET", f"{UNDER}/notices")["notices"]
    assert len({notice["text"] for notice in notices}) == len(notices) == COMPONENTS
    call(counsel, "PUT", f"{UNDER}/approval?version={findings['version']}")
    assert call(dev, "GET", f"{UNDER}/approval")["standing"] == "current"
    assert len(call(dev, "GET", "/parts")["items"]) == 1_000


def check_notice_file(dev, license, names):
    lines = [f"* {name} ({license})\n" for name in names[1:]]
    copyrights = [f"\n{line}\n" + f"(c) {n}".ljust(1_550, ".") + "\n" for n, line in enumerate(lines, 1)]
    assert call(dev, "GET", f"{UNDER}/notices.txt") == "".join([
        "Third-party notices for app\n\n== Copyright notices ==\n", *copyrights,
        "\n== License texts ==\n\n", *lines, "\n", "7" * 100_000, "\n"])


def check_limits(counsel, dev, names):
    def expect_too_large(what):
        assert what in call(dev, "GET", "/products/app", status=422)["error"]
        assert what in call(dev, "GET", f"{UNDER}/notices.txt", status=422)["error"]

    call(dev, "PUT", f"/components/app/parts/{names[-1]}/build_only", status=204)
    expect_too_large("links")
    call(counsel, "PUT", "/products/app/under/out1/approval", status=422)
    for n in range(3):
        call(counsel, "PUT", f"/licenses/extra{n}", {"duties": [], "notice": "x" * 100_000})
    call(dev, "PUT", f"/components/{names[1]}",
         {"origin": "borrowed", "licenses": [f"extra{n}" for n in range(3)]})
    expect_too_large("notices")
    call(dev, "PUT", "/components/extra", {"origin": "own"})
    call(dev, "PUT", "/components/app/parts/extra/build_only", status=204)
    expect_too_large("components")


def main():
    with running_server() as (_, counsel, dev):
        licenses = enter_rules(counsel)
        start_small(dev)
        names = enter_product(dev, licenses)
        check_clashes(dev, names)
        check_reports(counsel, dev, licenses, names)
        check_notice_file(dev, licenses[7], names)
        check_limits(counsel, dev, names)


main()
