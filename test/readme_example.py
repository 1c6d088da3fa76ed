#!/usr/bin/env python3
"""Runs README.md's example on the built server, and checks that it prints what's shown there."""
import json
import os
import re
import shutil
import subprocess
import sys

ROOT = os.path.join(os.path.dirname(__file__), "..")
sys.path.insert(0, os.path.join(ROOT, "harness"))
from server import running


def blocks(language):
    with open(os.path.join(ROOT, "README.md"), encoding="utf-8") as readme:
        return "".join(re.findall(rf"^```{language}\n(.*?)^```$", readme.read(), re.M | re.S))


def replies(text):
    """The codes are random, and versions of jq differ in whether they print trailing zeros."""
    return [json.loads(re.sub(r'"[A-Z]{6}"', '"code"', line)) for line in text.splitlines()]


if not (shutil.which("curl") and shutil.which("jq")):
    with open(os.environ["SKIP_FILE"], "w") as reason:
        reason.write("the example needs curl and jq")
    sys.exit()

with running(os.environ["PROGRAM"], os.environ["PORT"]) as server:
    steps = blocks("sh").replace("http://127.0.0.1:8080", server.url)
    no_proxy = {**os.environ, "no_proxy": "*"}
    printed = subprocess.check_output(["sh", "-e", "-c", steps], env=no_proxy, text=True, timeout=60)

assert printed and replies(printed) == replies(blocks("text")), printed
