#!/usr/bin/env python3
"""Has one client store all that small requests can, and checks that a 1 GB server still has room.

That's the most experiments, each as wide as can be, with its readout and every analysis that's
accepted. Give it the built server's full path, and optionally a free port.
"""
import os
import sys
import tempfile

program, port = sys.argv[1], sys.argv[2] if len(sys.argv) > 2 else "8099"
del sys.argv[1:]  # largest.py would take these for its own.
sys.dont_write_bytecode = True
sys.path.insert(0, os.path.join(os.path.dirname(__file__), "..", "test"))
from largest import MEASURES, VERSIONS, call, join, set_up, start, values, visitor


def add_closed_experiment(client, analyst):
    path, visitors = set_up(client, analyst), range(2 * len(VERSIONS))
    exposures = [{"visitor": visitor(n), "version": VERSIONS[n % 20]} for n in visitors]
    call(client, path + "/exposures", {"exposures": exposures})
    results = [{"visitor": visitor(n), "values": values(n)} for n in visitors]
    call(analyst, path + "/results", {"results": results})
    call(analyst, path + "/finish", {})
    standings = call(client, path + "/close", {})["standings"]
    assert all(line["guardrails_missed"] == MEASURES[1:] for line in standings)  # the longest
    return path


with tempfile.TemporaryDirectory() as data:
    os.environ.update(PROGRAM=program, PORT=port, DATA=data, STET_MEMORY="1G")
    os.environ["URL"] = f"http://127.0.0.1:{port}"
    server = start()
    try:
        client, analyst, other = join("cleo"), join("ana"), join("otto")
        question = {"title": "t" * 200, "measures": MEASURES}
        for _ in range(1_000):
            path = add_closed_experiment(client, analyst)
            while "error" not in call(analyst, path + "/analyses", question, 201, or_status=409):
                pass
        add_closed_experiment(other, analyst)
    finally:
        server.kill()
        server.wait()
