#!/usr/bin/env python3
"""Takes the widest experiment through every route of the built server, with a kill in the middle.

It has the most versions, measures and exclusions, the longest names and values, and the largest
batches. The argument is the number of batches, of which slow/million.sh sends the most allowed.
"""
import json
import os
import subprocess
import sys
import time
import urllib.error
import urllib.request

BATCH = 10_000
BATCHES = int(sys.argv[1]) if len(sys.argv) > 1 else 2
VISITORS = BATCH * BATCHES
VERSIONS = [f"{n:v>64}" for n in range(20)]
MEASURES = [f"{n:m>64}" for n in range(20)]
FLAG = "f" * 64
WINNER = 7

opener = urllib.request.build_opener(urllib.request.ProxyHandler({}))
slowest = {}


def start():
    server = subprocess.Popen([os.environ["PROGRAM"]], stdout=subprocess.PIPE)
    assert server.stdout.readline(), "the server didn't start"
    return server


def call(token, path, body=None, status=200, or_status=None):
    headers = {"content-type": "application/json"}
    if token:
        headers["authorization"] = f"Bearer {token}"
    data = None if body is None else json.dumps(body).encode()
    request = urllib.request.Request(os.environ["URL"] + path, data, headers)
    began = time.monotonic()
    try:
        reply = opener.open(request, timeout=60)
    except urllib.error.HTTPError as refusal:
        reply = refusal
    text = reply.read()
    route = path.split("?")[0].split("/")[-1]
    slowest[route] = max(slowest.get(route, 0), time.monotonic() - began)
    assert reply.status in (status, or_status), (path, reply.status, text[:300])
    return json.loads(text)


def join(name):
    return call(None, "/join", {"name": name, "password": "a long password"})["token"]


def visitor(n):
    return f"{n:0128}"


def values(n):
    """Every version has the same values, except that the winner's first measure is 1 higher."""
    row = dict.fromkeys(MEASURES, -999_999_999.999_999 + n // 20 % 2)
    row[MEASURES[0]] = n // 20 % 2 + (n % 20 == WINNER)
    return row


def set_up(client, analyst):
    versions = [{"name": name, "weight": 1_000_000} for name in VERSIONS]
    design = {"title": "t" * 200, "versions": versions, "analysts": ["ana"]}
    path = "/experiments/" + call(client, "/experiments", design, 201)["id"]
    measures = [{"name": MEASURES[0], "kind": "amount", "purpose": "primary"}] + [
        {"name": name, "kind": "amount", "purpose": "guardrail", "max_loss": 0.5}
        for name in MEASURES[1:]
    ]
    exclusions = [
        {"type": "outside", "reason": f"{n:r>64}", "measure": MEASURES[-1], "min": -1e9, "max": 1e9}
        for n in range(49)
    ] + [{"type": "flag", "reason": FLAG}]
    plan = {"measures": measures, "exclusions": exclusions, "thresholds": {"min_visitors": 2}}
    call(analyst, path + "/plan", plan, 201)
    assert call(client, path + "/report")["visitors_needed"] == 2 * len(VERSIONS)
    return path


def upload(client, analyst, path):
    for first in range(0, VISITORS, BATCH):
        batch = range(first, first + BATCH)
        exposures = [{"visitor": visitor(n), "version": VERSIONS[n % 20]} for n in batch]
        call(client, path + "/exposures", {"exposures": exposures})
        results = [{"visitor": visitor(n), "values": values(n)} for n in batch]
        call(analyst, path + "/results", {"results": results})
    flags = [{"visitor": visitor(n), "reason": FLAG} for n in range(BATCH)]
    call(analyst, path + "/flags", {"flags": flags})

    if VISITORS == 1_000_000:
        extra = [{"visitor": "one too many", "version": VERSIONS[0]}]
        assert call(client, path + "/exposures", {"exposures": extra}, 409)["error"] == "over_quota"
        extra = [{"visitor": "one too many", "values": values(0)}]
        assert call(analyst, path + "/results", {"results": extra}, 409)["error"] == "over_quota"


def read_out(client, analyst, path):
    masked = call(analyst, path + "/report")
    assert masked["visitors"]["total"] == VISITORS
    assert masked["visitors"]["counted"] == VISITORS - BATCH
    assert "groups" not in masked and "visitors_needed" not in masked
    assert call(client, path + "/report")["visitors_needed"] == 0
    assert len(call(analyst, path + "/visitors?limit=1000")["visitors"]) > 0

    call(analyst, path + "/finish", {})
    groups = call(analyst, path + "/report")["groups"]
    assert [list(group) for group in groups] == [["code", "assigned", "counted"]] * len(VERSIONS)
    groups = call(client, path + "/report")["groups"]
    assert [list(group["means"]) for group in groups] == [MEASURES] * len(VERSIONS)
    readout = call(client, path + "/close", {})
    assert readout["verdict"] == {"outcome": "winner", "version": VERSIONS[WINNER]}
    comparisons = readout["findings"]["comparisons"]
    assert len(comparisons) == 19 * 20
    assert [one["gain"] for one in comparisons if one["significant"]] == [1]
    for one in comparisons:
        assert one["interval"]["low"] < one["gain"] < one["interval"]["high"]
    assert readout["standings"] == [
        {
            "version": name,
            "standing": "qualified" if name == VERSIONS[WINNER] else "undecided",
            "guardrails_missed": [],
        }
        for name in VERSIONS[1:]
    ]

    question = {"title": "Everyone", "measures": MEASURES, "exclusions": []}
    explored = call(analyst, path + "/analyses", question, 201)
    assert explored["findings"]["visitors"]["counted"] == VISITORS
    assert call(client, path + "/analyses")["analyses"] == [explored]
    assert call(analyst, path + "/readout") == readout


def main():
    server = start()
    try:
        client, analyst = join("cleo"), join("ana")
        path = set_up(client, analyst)
        upload(client, analyst, path)
        server.kill()
        server.wait()
        server = start()
        read_out(client, analyst, path)
        server.terminate()
        assert server.wait(30) == 0, "the server didn't stop cleanly"
    finally:
        server.kill()

    print("slowest calls:", ", ".join(f"{route} {took:.2f} s" for route, took in slowest.items()))


if __name__ == "__main__":
    main()
