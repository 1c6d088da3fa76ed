#!/usr/bin/env python3
"""Starts this build on data that an earlier release took, and that this one would refuse.

That's a member named by an email address, tests that were finished with only their buyers' results,
and a rate's min_gain of 2.

Give it the full paths of that release's server and of this one, and optionally a free port.
Commit 002a720 is such a release, and this builds it as ../older/tmp/main:

    git clone . ../older && (cd ../older && git checkout 002a720 && stet build)
"""
import os
import sys

sys.path.insert(0, os.path.join(os.path.dirname(__file__), "..", "harness"))
from checkout import BOUGHT, VERSIONS, add_cleaned, add_sealed, design
from server import running

ADDRESS = "ana@agency.example"


def add_tagged_test(client, analyst):
    measures = [BOUGHT, {"name": "tag", "kind": "amount", "purpose": "recorded"}]
    plan = {"measures": measures, "exclusions": [{"type": "flag", "reason": "bot"}]}
    seen = {f"v{n}": VERSIONS[n % 2] for n in range(2_000)}
    did = {f"v{n}": {"bought": int(n < 200), "tag": 2**n if n < 10 else 0} for n in range(2_000)}
    return add_cleaned(client, analyst, plan, [(seen, did)])


def add_buyers_test(client, analyst):
    plan = {"measures": [{"name": "spent", "kind": "amount", "purpose": "primary"}]}
    batches = []
    for version, orders in [("current", [40, 60] * 130), ("redesign", [45, 65] * 100)]:
        seen = {f"{version}{n}": version for n in range(10_000)}
        did = {f"{version}{n}": {"spent": spent} for n, spent in enumerate(orders)}
        batches.append((seen, did))
    return add_cleaned(client, analyst, plan, batches)


old, new, *port = sys.argv[1:]
with running(old, *port) as server:
    client, analyst, _ = server.join("cleo"), server.join("ana"), server.join(ADDRESS)
    tagged = add_tagged_test(client, analyst)
    closed, reopened = (add_buyers_test(client, analyst) for _ in range(2))
    greedy = add_sealed(client, analyst, {"measures": [BOUGHT], "thresholds": {"min_gain": 2}})
    report = client.call(tagged + "/report")
    assert analyst.call(tagged + "/report") == report, "the first server has to be the older"

    server.upgrade_to(new)
    assert client.call(tagged + "/report") == report
    for group in report["groups"]:
        del group["means"]
    assert analyst.call(tagged + "/report") == report

    verdict = client.call(closed + "/close", {})["verdict"]
    assert verdict == {"outcome": "winner", "version": "redesign"}
    client.call(reopened + "/reopen", {})
    assert analyst.call(reopened + "/finish", {}, 409)["error"] == "missing_results"

    analyst.call(greedy + "/finish", {})
    assert client.call(greedy + "/close", {})["verdict"] == {"outcome": "too_few_visitors"}
    assert client.call(greedy + "/plan")["plan"]["thresholds"]["min_gain"] == 2

    assert server.log_in(ADDRESS).call("/experiments", design(), 201)["client"] == ADDRESS
    refusal = client.call("/experiments", design(ADDRESS), 400)
    assert refusal["field"] == "analysts[0]"
    assert "an analyst's name can't be an email address" in refusal["message"]
