"""Runs the built server and calls it, for the scripts in test/ and slow/."""
import contextlib
import json
import os
import subprocess
import tempfile
import time
import urllib.error
import urllib.request

PASSWORD = "a long password"

opener = urllib.request.build_opener(urllib.request.ProxyHandler({}))


class Server:
    def __init__(self, program, environment):
        self.program, self.environment = program, environment
        self.url = f"http://127.0.0.1:{environment['PORT']}"
        self.slowest = {}  # in seconds, by the last part of the path

    def start(self):
        self.process = subprocess.Popen(self.program, stdout=subprocess.PIPE, env=self.environment)
        assert self.process.stdout.readline(), "the server didn't start"

    def stop(self):
        self.process.terminate()
        assert self.process.wait(30) == 0, "the server didn't stop cleanly"

    def kill(self):
        self.process.kill()
        self.process.wait()

    def upgrade_to(self, program):
        """Stops the server, and starts another build on its data."""
        self.stop()
        self.program = program
        self.start()

    def join(self, name):
        return self._member("/join", name)

    def log_in(self, name):
        return self._member("/login", name)

    def _member(self, path, name):
        return Caller(self, Caller(self).call(path, {"name": name, "password": PASSWORD})["token"])


class Caller:
    def __init__(self, server, token=None):
        self.server = server
        self.headers = {"content-type": "application/json"}
        if token:
            self.headers["authorization"] = f"Bearer {token}"

    def call(self, path, body=None, status=200, or_status=None):
        """Sends a POST if there's a body, or else a GET. Checks the status, and returns JSON."""
        return json.loads(self.call_raw(path, body, status, or_status))

    def call_raw(self, path, body=None, status=200, or_status=None):
        """Does the same, but returns the reply's exact bytes."""
        data = None if body is None else json.dumps(body).encode()
        request = urllib.request.Request(self.server.url + path, data, self.headers)
        began = time.monotonic()
        try:
            reply = opener.open(request, timeout=60)
        except urllib.error.HTTPError as refusal:
            reply = refusal
        text = reply.read()
        route, slowest = path.split("?")[0].split("/")[-1], self.server.slowest
        slowest[route] = max(slowest.get(route, 0), time.monotonic() - began)
        assert reply.status in (status, or_status), (path, reply.status, text[:300])
        return text


@contextlib.contextmanager
def running(program, port="8099", **settings):
    """Gives a started server with no data. Afterward it's killed, and its data is removed."""
    with tempfile.TemporaryDirectory() as data:
        server = Server(program, {**os.environ, **settings, "PORT": port, "DATA": data})
        server.start()
        try:
            yield server
        finally:
            server.kill()
