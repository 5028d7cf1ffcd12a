#!/usr/bin/env python3
"""Releases the largest product on the built server, while another team keeps on writing."""
import time
from concurrent.futures import ThreadPoolExecutor, wait
from harness import ADMIN, KINDS, call, entry, running_server, send_import
from largest_product import enter_product, enter_rules


class Product:
    def __init__(self, counsel, dev, name):
        self.dev, self.path, self.labels, self.seconds = dev, f"/products/{name}", [], []
        call(counsel, "PUT", f"{self.path}/under/out0/approval")

    def release(self):
        label, began = f"v{len(self.labels)}", time.time()
        call(self.dev, "PUT", f"{self.path}/releases/{label}", {"outgoing": "out0"})
        self.labels.append(label)
        self.seconds.append(time.time() - began)

    def listed(self):
        labels, page = [], {"next": ""}
        while "next" in page:
            page = call(self.dev, "GET", f"{self.path}/releases?after={page['next']}")
            labels += [each["label"] for each in page["items"]]
        return labels


def release_beside(product, other_work, pause):
    with ThreadPoolExecutor(1) as pool:
        releasing = pool.submit(product.release)
        while not releasing.done():
            other_work()
            wait([releasing], pause)
        releasing.result()


def do_other_work(counsel, dev, tiny):
    """Makes every kind of write, and none of them changes anything that the large product uses."""
    duty = {"crosses": dict.fromkeys(KINDS, True), "needs_notice": True}
    library = {"origin": "borrowed", "licenses": ["ISC"]}
    link, approval = "/components/tiny/parts/lib/compiled_in", f"{tiny.path}/under/out0/approval"

    call(ADMIN, "PUT", "/accounts/guest", {"role": "developer"})
    call(counsel, "PUT", "/duties/thanks", duty)
    call(counsel, "PUT", "/licenses/ISC", {"duties": [], "notice": "ISC"})
    call(counsel, "PUT", "/policy/refused", {"accepts": ["thanks"]})
    call(dev, "PUT", "/components/lib", library)
    send_import(dev, [entry("lib", **library)])
    call(dev, "PUT", link, status=204)
    call(counsel, "PUT", approval)
    tiny.release()
    assert tiny.listed() == tiny.labels
    for token, path in [(counsel, approval), (dev, link), (dev, "/components/lib"), (counsel, "/policy/refused"),
                        (counsel, "/licenses/ISC"), (counsel, "/duties/thanks"), (ADMIN, "/accounts/guest")]:
        call(token, "DELETE", path, status=204)


def check_releases(counsel, dev):
    call(dev, "PUT", "/components/tiny", {"origin": "own"})
    big, tiny = Product(counsel, dev, "app"), Product(counsel, dev, "tiny")
    big.release()
    for pause in [2, 0.2]:
        release_beside(big, tiny.release, pause)
    release_beside(big, lambda: do_other_work(counsel, dev, tiny), 0)

    # Each gets ten seconds, on a machine where the large one takes three by itself.
    limit = 10 * max(big.seconds[0] / 3, 1)
    for product in [big, tiny]:
        assert max(product.seconds) <= limit, product.seconds
        assert product.listed() == product.labels


def main():
    with running_server() as (_, counsel, dev):
        enter_product(dev, enter_rules(counsel))
        check_releases(counsel, dev)


main()
