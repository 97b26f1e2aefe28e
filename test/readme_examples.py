#!/usr/bin/env python3
"""Types README.md's examples into one session, in order, and compares each reply with the one shown."""
import pathlib
import re

from helpers.server import run_on_empty_servers

README = (pathlib.Path(__file__).parent.parent / "README.md").read_text(encoding="utf-8")


def follow_the_examples(client):
    exchanges = re.findall(r"^    > (.*)\n((?:    [^>].*\n)+)", README, re.MULTILINE)
    assert len(exchanges) == README.count("\n    > ") > 0, "a request is shown without its reply"
    for request, shown in exchanges:
        lines, status = client.send(request)
        reply = lines + [status]
        assert reply == [line.strip() for line in shown.splitlines()], f"{request} gave {reply}"


run_on_empty_servers(follow_the_examples)
