#!/usr/bin/env python3
"""Takes the widest experiment through every route of the built server, with a kill in the middle.

It has the most versions, measures and exclusions, the longest names and values, and the largest
batches. The argument is the number of batches, of which slow/million.sh sends the most allowed.
"""
import os
import sys

sys.path.insert(0, os.path.join(os.path.dirname(__file__), "..", "harness"))
from server import running
from widest import FLAG, MEASURES, VERSIONS, WINNER, set_up, values, visitor

BATCH = 10_000
BATCHES = int(sys.argv[1]) if len(sys.argv) > 1 else 2
VISITORS = BATCH * BATCHES


def upload(client, analyst, path):
    for first in range(0, VISITORS, BATCH):
        batch = range(first, first + BATCH)
        exposures = [{"visitor": visitor(n), "version": VERSIONS[n % 20]} for n in batch]
        client.call(path + "/exposures", {"exposures": exposures})
        results = [{"visitor": visitor(n), "values": values(n)} for n in batch]
        analyst.call(path + "/results", {"results": results})
    flags = [{"visitor": visitor(n), "reason": FLAG} for n in range(BATCH)]
    analyst.call(path + "/flags", {"flags": flags})

    if VISITORS == 1_000_000:
        extra = [{"visitor": "one too many", "version": VERSIONS[0]}]
        assert client.call(path + "/exposures", {"exposures": extra}, 409)["error"] == "over_quota"
        extra = [{"visitor": "one too many", "values": values(0)}]
        assert analyst.call(path + "/results", {"results": extra}, 409)["error"] == "over_quota"


def read_out(client, analyst, path):
    masked = analyst.call(path + "/report")
    assert masked["visitors"]["total"] == VISITORS
    assert masked["visitors"]["counted"] == VISITORS - BATCH
    assert "groups" not in masked and "visitors_needed" not in masked
    assert client.call(path + "/report")["visitors_needed"] == 0
    assert len(analyst.call(path + "/visitors?limit=1000")["visitors"]) > 0

    analyst.call(path + "/finish", {})
    groups = analyst.call(path + "/report")["groups"]
    assert [list(group) for group in groups] == [["code", "assigned", "counted"]] * len(VERSIONS)
    groups = client.call(path + "/report")["groups"]
    assert [list(group["means"]) for group in groups] == [MEASURES] * len(VERSIONS)
    readout = client.call(path + "/close", {})
    assert readout["verdict"] == {"outcome": "winner", "version": VERSIONS[WINNER]}
    comparisons = readout["findings"]["comparisons"]
    assert len(comparisons) == 19 * 20
    assert [one["gain"] for one in comparisons if one["significant"]] == [1]
    for one in comparisons:
        assert one["interval"]["low"] < one["gain"] < one["interval"]["high"]
    assert readout["standings"] == [
        {
            "version": name,
            "standing": "qualified" if name == VERSIONS[WINNER] else "undecided",
            "guardrails_missed": [],
        }
        for name in VERSIONS[1:]
    ]

    question = {"title": "Everyone", "measures": MEASURES, "exclusions": []}
    explored = analyst.call(path + "/analyses", question, 201)
    assert explored["findings"]["visitors"]["counted"] == VISITORS
    assert client.call(path + "/analyses")["analyses"] == [explored]
    assert analyst.call(path + "/readout") == readout


with running(os.environ["PROGRAM"], os.environ["PORT"]) as server:
    client, analyst = server.join("cleo"), server.join("ana")
    path = set_up(client, analyst)
    upload(client, analyst, path)
    server.kill()
    server.start()
    read_out(client, analyst, path)
    server.stop()

print("slowest calls:", ", ".join(f"{name} {took:.2f} s" for name, took in server.slowest.items()))
