#!/usr/bin/env python3
"""Starts this build on data that an earlier release took, and that this one would refuse.

That's a member named by an email address, tests that were finished with only their buyers' results,
and a rate's min_gain of 2. Give it the full paths of that release's server and of this one, and
optionally a free port.
"""
import os
import sys
import tempfile

old, new, port = sys.argv[1], sys.argv[2], sys.argv[3] if len(sys.argv) > 3 else "8099"
del sys.argv[1:]  # largest.py would take these for its own.
sys.dont_write_bytecode = True
sys.path.insert(0, os.path.join(os.path.dirname(__file__), "..", "test"))
from largest import call, join, start

ADDRESS = "ana@agency.example"
BOUGHT = {"name": "bought", "kind": "rate", "purpose": "primary"}


def design(analyst):
    versions = [{"name": "current"}, {"name": "redesign"}]
    return {"title": "Checkout", "versions": versions, "analysts": [analyst]}


def add_sealed(client, analyst, plan):
    path = "/experiments/" + call(client, "/experiments", design("ana"), 201)["id"]
    call(analyst, path + "/plan", plan, 201)
    return path


def add_tagged_test(client, analyst):
    measures = [BOUGHT, {"name": "tag", "kind": "amount", "purpose": "recorded"}]
    plan = {"measures": measures, "exclusions": [{"type": "flag", "reason": "bot"}]}
    path = add_sealed(client, analyst, plan)
    versions = ["current", "redesign"]
    exposures = [{"visitor": f"v{n}", "version": versions[n % 2]} for n in range(2_000)]
    call(client, path + "/exposures", {"exposures": exposures})
    results = [
        {"visitor": f"v{n}", "values": {"bought": int(n < 200), "tag": 2**n if n < 10 else 0}}
        for n in range(2_000)
    ]
    call(analyst, path + "/results", {"results": results})
    call(analyst, path + "/finish", {})
    return path


def add_buyers_test(client, analyst):
    measures = [{"name": "spent", "kind": "amount", "purpose": "primary"}]
    path = add_sealed(client, analyst, {"measures": measures})
    for version, orders in [("current", [40, 60] * 130), ("redesign", [45, 65] * 100)]:
        exposures = [{"visitor": f"{version}{n}", "version": version} for n in range(10_000)]
        call(client, path + "/exposures", {"exposures": exposures})
        results = [
            {"visitor": f"{version}{n}", "values": {"spent": spent}}
            for n, spent in enumerate(orders)
        ]
        call(analyst, path + "/results", {"results": results})
    call(analyst, path + "/finish", {})
    return path


with tempfile.TemporaryDirectory() as data:
    os.environ.update(PROGRAM=old, PORT=port, DATA=data, URL=f"http://127.0.0.1:{port}")
    server = start()
    try:
        client, analyst, _ = join("cleo"), join("ana"), join(ADDRESS)
        tagged = add_tagged_test(client, analyst)
        closed, reopened = (add_buyers_test(client, analyst) for _ in range(2))
        greedy = add_sealed(client, analyst, {"measures": [BOUGHT], "thresholds": {"min_gain": 2}})
        report = call(client, tagged + "/report")
        assert call(analyst, tagged + "/report") == report, "the first server has to be the older"
        server.terminate()
        assert server.wait(30) == 0

        os.environ["PROGRAM"] = new
        server = start()
        assert call(client, tagged + "/report") == report
        for group in report["groups"]:
            del group["means"]
        assert call(analyst, tagged + "/report") == report

        verdict = call(client, closed + "/close", {})["verdict"]
        assert verdict == {"outcome": "winner", "version": "redesign"}
        call(client, reopened + "/reopen", {})
        assert call(analyst, reopened + "/finish", {}, 409)["error"] == "missing_results"

        call(analyst, greedy + "/finish", {})
        assert call(client, greedy + "/close", {})["verdict"] == {"outcome": "too_few_visitors"}
        assert call(client, greedy + "/plan")["plan"]["thresholds"]["min_gain"] == 2

        token = call(None, "/login", {"name": ADDRESS, "password": "a long password"})["token"]
        assert call(token, "/experiments", design("ana"), 201)["client"] == ADDRESS
        refusal = call(client, "/experiments", design(ADDRESS), 400)
        assert refusal["field"] == "analysts[0]"
        assert "an analyst's name can't be an email address" in refusal["message"]
    finally:
        server.kill()
        server.wait()
