#!/usr/bin/env python3
"""Has one client store all that small requests can, and checks that a 1 GB server still has room.

That's the most experiments, each as wide as can be, with its readout and every analysis that's
accepted. Give it the built server's full path, and optionally a free port.
"""
import os
import sys

sys.path.insert(0, os.path.join(os.path.dirname(__file__), "..", "harness"))
from server import running
from widest import MEASURES, VERSIONS, set_up, values, visitor


def add_closed_experiment(client, analyst):
    path, visitors = set_up(client, analyst), range(2 * len(VERSIONS))
    exposures = [{"visitor": visitor(n), "version": VERSIONS[n % 20]} for n in visitors]
    client.call(path + "/exposures", {"exposures": exposures})
    results = [{"visitor": visitor(n), "values": values(n)} for n in visitors]
    analyst.call(path + "/results", {"results": results})
    analyst.call(path + "/finish", {})
    standings = client.call(path + "/close", {})["standings"]
    assert all(line["guardrails_missed"] == MEASURES[1:] for line in standings)  # the longest
    return path


with running(*sys.argv[1:], STET_MEMORY="1G") as server:
    client, analyst, other = server.join("cleo"), server.join("ana"), server.join("otto")
    question = {"title": "t" * 200, "measures": MEASURES}
    for _ in range(1_000):
        path = add_closed_experiment(client, analyst)
        while "error" not in analyst.call(path + "/analyses", question, 201, or_status=409):
            pass
    add_closed_experiment(other, analyst)
