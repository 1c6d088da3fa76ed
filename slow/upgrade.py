#!/usr/bin/env python3
"""Starts this build on the data of a release from before there were intervals and standings.

Give it the full paths of that release's server and of this one, and optionally a free port.
"""
import os
import re
import sys
import tempfile
import urllib.request

old, new, port = sys.argv[1], sys.argv[2], sys.argv[3] if len(sys.argv) > 3 else "8099"
del sys.argv[1:]  # largest.py would take these for its own.
sys.dont_write_bytecode = True
sys.path.insert(0, os.path.join(os.path.dirname(__file__), "..", "test"))
from largest import call, join, opener, start

QUESTION = {"title": "Spending", "measures": ["spent"], "alpha": 0.1}


def body_of(token, path, data=None):
    headers = {"authorization": f"Bearer {token}"}
    return opener.open(urllib.request.Request(os.environ["URL"] + path, data, headers)).read()


def add_cleaned_experiment(client, analyst):
    versions = [{"name": "current"}, {"name": "redesign"}]
    design = {"title": "Checkout", "versions": versions, "analysts": ["ana"]}
    path = "/experiments/" + call(client, "/experiments", design, 201)["id"]
    measures = [
        {"name": "bought", "kind": "rate", "purpose": "primary"},
        {"name": "spent", "kind": "amount", "purpose": "guardrail"},
    ]
    call(analyst, path + "/plan", {"measures": measures}, 201)
    for version, buyers, price in [("current", 100, 50), ("redesign", 140, 30)]:
        bought = {f"{version}{n}": int(n < buyers) for n in range(1_000)}
        exposures = [{"visitor": visitor, "version": version} for visitor in bought]
        call(client, path + "/exposures", {"exposures": exposures})
        results = [
            {"visitor": visitor, "values": {"bought": orders, "spent": orders * price}}
            for visitor, orders in bought.items()
        ]
        call(analyst, path + "/results", {"results": results})
    call(analyst, path + "/finish", {})
    return path


def intervals(reply):
    found = [one["interval"] for one in reply["findings"]["comparisons"]]
    return [(interval["low"], interval["high"]) for interval in found]


with tempfile.TemporaryDirectory() as data:
    os.environ.update(PROGRAM=old, PORT=port, DATA=data, URL=f"http://127.0.0.1:{port}")
    server = start()
    try:
        client, analyst = join("cleo"), join("ana")
        closed, cleaned = (add_cleaned_experiment(client, analyst) for _ in range(2))
        readout = body_of(client, closed + "/close", b"")
        assert b"interval" not in readout, "the first server has to be the older one"
        call(analyst, closed + "/analyses", QUESTION, 201)
        paths = [test + page for test in (closed, cleaned) for page in ("/plan", "/report")]
        paths += [closed + "/readout", closed + "/analyses"]
        before = {(who, path): body_of(who, path) for who in (client, analyst) for path in paths}
        server.terminate()
        assert server.wait(30) == 0

        os.environ["PROGRAM"] = new
        server = start()
        for (who, path), body in before.items():
            if path.endswith("/report"):
                body = body.replace(b',"groups":', b',"visitors_needed":0,"groups":')
                assert b"visitors_needed" in body
            if (who, path) == (analyst, cleaned + "/report"):
                body = re.sub(rb',"means":{[^}]*}', b"", body)
            assert body_of(who, path) == body, path
        assert body_of(client, closed + "/close", b"") == readout

        later = call(analyst, closed + "/analyses", QUESTION, 201)
        assert intervals(later) == [(-1.750665, 0.150665)]

        issued = call(client, cleaned + "/close", {})
        assert intervals(issued) == [(0.007398, 0.072704), (-2.095871, 0.495871)]
        assert issued["verdict"] == {"outcome": "winner", "version": "redesign"}
        line = {"version": "redesign", "standing": "qualified", "guardrails_missed": []}
        assert issued["standings"] == [line]
    finally:
        server.kill()
        server.wait()
