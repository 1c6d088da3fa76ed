#!/usr/bin/env python3
"""Starts this build on the data of a release from before there were intervals and standings.

Give it the full paths of that release's server and of this one, and optionally a free port.
Commit 4e65d0d is such a release, and this builds it as ../older/tmp/main:

    git clone . ../older && (cd ../older && git checkout 4e65d0d && stet build)
"""
import os
import re
import sys

sys.path.insert(0, os.path.join(os.path.dirname(__file__), "..", "harness"))
from checkout import BOUGHT, add_cleaned
from server import running

QUESTION = {"title": "Spending", "measures": ["spent"], "alpha": 0.1}


def add_cleaned_experiment(client, analyst):
    plan = {"measures": [BOUGHT, {"name": "spent", "kind": "amount", "purpose": "guardrail"}]}
    batches = []
    for version, buyers, price in [("current", 100, 50), ("redesign", 140, 30)]:
        did = {
            f"{version}{n}": {"bought": int(n < buyers), "spent": price if n < buyers else 0}
            for n in range(1_000)
        }
        batches.append((dict.fromkeys(did, version), did))
    return add_cleaned(client, analyst, plan, batches)


def intervals(reply):
    found = [one["interval"] for one in reply["findings"]["comparisons"]]
    return [(interval["low"], interval["high"]) for interval in found]


old, new, *port = sys.argv[1:]
with running(old, *port) as server:
    client, analyst = server.join("cleo"), server.join("ana")
    closed, cleaned = (add_cleaned_experiment(client, analyst) for _ in range(2))
    readout = client.call_raw(closed + "/close", {})
    assert b"interval" not in readout, "the first server has to be the older one"
    analyst.call(closed + "/analyses", QUESTION, 201)
    paths = [test + page for test in (closed, cleaned) for page in ("/plan", "/report")]
    paths += [closed + "/readout", closed + "/analyses"]
    before = {(who, path): who.call_raw(path) for who in (client, analyst) for path in paths}

    server.upgrade_to(new)
    for (who, path), body in before.items():
        if path.endswith("/report"):
            body = body.replace(b',"groups":', b',"visitors_needed":0,"groups":')
            assert b"visitors_needed" in body
        if (who, path) == (analyst, cleaned + "/report"):
            body = re.sub(rb',"means":{[^}]*}', b"", body)
        assert who.call_raw(path) == body, path
    assert client.call_raw(closed + "/close", {}) == readout

    later = analyst.call(closed + "/analyses", QUESTION, 201)
    assert intervals(later) == [(-1.750665, 0.150665)]

    issued = client.call(cleaned + "/close", {})
    assert intervals(issued) == [(0.007398, 0.072704), (-2.095871, 0.495871)]
    assert issued["verdict"] == {"outcome": "winner", "version": "redesign"}
    line = {"version": "redesign", "standing": "qualified", "guardrails_missed": []}
    assert issued["standings"] == [line]
