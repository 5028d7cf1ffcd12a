#!/usr/bin/env python3
"""Releases the largest product that the limits allow, and compares it, on the built server."""
from harness import after, call, running_server
from largest_product import RELEASES, UNDER, enter_product, enter_rules


def release(dev, label, status=200):
    return call(dev, "PUT", f"{RELEASES}/{label}", {"outgoing": "out0"}, status)


def check_release(counsel, dev, names):
    call(counsel, "PUT", f"{UNDER}/approval")
    assert release(dev, "1.0") == release(dev, "1.0")
    assert call(dev, "GET", f"{RELEASES}/1.0/notices") == call(dev, "GET", f"{UNDER}/notices")
    file = call(dev, "GET", f"{UNDER}/notices.txt")
    assert call(dev, "GET", f"{RELEASES}/1.0/notices.txt") == file.replace("for app", "for app 1.0", 1)
    last = call(dev, "GET", f"{RELEASES}/1.0/components?{after(names[-101])}")
    assert [item["component"] for item in last["items"]] == names[-100:] and "next" not in last


def check_changes(counsel, dev, license, names):
    """Changes just the last component's use, and then every one, by rewording their license."""
    call(dev, "PUT", f"/components/{names[-1]}", {"origin": "borrowed", "licenses": [license]})
    [only] = call(dev, "GET", f"{RELEASES}/1.0/changes")["items"]
    assert only["component"] == names[-1] and only["after"]["notices"] == only["before"]["notices"][:1]

    reworded = "\x01" * 100_000  # JSON takes six bytes for each of these.
    call(counsel, "PUT", f"/licenses/{license}", {"duties": only["after"]["duties"], "notice": reworded})
    page = call(counsel, "GET", f"{UNDER}/approval/changes")
    assert [item["component"] for item in page["items"]] == names[1:101]
    assert all(item["after"]["notices"][0] == reworded for item in page["items"])

    call(counsel, "PUT", f"{UNDER}/approval")
    release(dev, "2.0")
    assert call(dev, "GET", f"{RELEASES}/1.0/changes?to=2.0") == page


def check_too_large(dev, names):
    call(dev, "PUT", f"/components/app/parts/{names[-1]}/build_only", status=204)
    call(dev, "GET", f"{RELEASES}/1.0/changes", status=422)
    call(dev, "GET", f"{UNDER}/approval/changes", status=422)
    release(dev, "3.0", 422)
    assert release(dev, "2.0", 409)["code"] == "release_exists"
    assert call(dev, "GET", f"{RELEASES}/2.0/changes?to=2.0")["items"] == []


def main():
    with running_server() as (_, counsel, dev):
        licenses = enter_rules(counsel)
        names = enter_product(dev, licenses)
        check_release(counsel, dev, names)
        check_changes(counsel, dev, licenses[7], names)
        check_too_large(dev, names)


main()
