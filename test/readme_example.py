#!/usr/bin/env python3
"""Runs README.md's example as it's written, and expects the replies that its comments show."""
import os, re, shutil, subprocess
from harness import ADMIN, running_server

with open(os.path.join(os.path.dirname(__file__), "..", "README.md"), encoding="utf-8") as file:
    README = file.read()


def code_under(heading):
    section = README.split(f"\n## {heading}\n")[1].split("\n## ")[0]
    return "".join(re.findall(r"^```\w*\n(.*?)^```", section, re.M | re.S))


def pattern_of(comment):
    """A comment may spread a reply over several lines, and … stands for any text."""
    reply = re.sub(r"^# *|\n", "", comment, flags=re.M)
    return ".*".join(re.escape(piece.strip()) for piece in reply.split("…"))


def main():
    if not shutil.which("curl"):
        with open(os.environ["SKIP_FILE"], "w") as reason:
            return reason.write("it needs curl")

    example = code_under("An example")
    with running_server():
        env = {**os.environ, "ADMIN_TOKEN": ADMIN, "no_proxy": "*"}
        printed = subprocess.check_output(["bash", "-ec", example], env=env, text=True)

    assert '"error"' not in printed, printed
    comments = re.findall(r"(?:^#.*\n)+", example, re.M)
    assert comments
    for comment in comments:
        assert re.search(f"^{pattern_of(comment)}$", printed, re.M), (comment, printed)
    assert code_under("The notices file") in printed, printed


main()
