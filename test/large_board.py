#!/usr/bin/env python3
"""Fills the built server with the longest questions, restarts it, and reads the board back."""
import contextlib
import http.client
import json
import os
import subprocess
import tempfile
import time

QUESTION_COUNT = 2000
ADMIN = {"email": "admin@example.com", "password": "a-password"}


class Client:
    def __init__(self, port):
        self.connection = http.client.HTTPConnection("127.0.0.1", port, timeout=30)
        self.headers = {"Content-Type": "application/json", "Origin": f"http://127.0.0.1:{port}"}

    def wait_for_server(self):
        for _ in range(300):
            with contextlib.suppress(ConnectionRefusedError):
                return self.connection.connect()
            time.sleep(0.1)
        raise TimeoutError("the server didn't start")

    def call(self, name, **arguments):
        self.connection.request("POST", f"/_calls/{name}", json.dumps(arguments), self.headers)
        reply = self.connection.getresponse()
        body = reply.read()
        assert reply.status == 200, (name, reply.status, body)
        if cookie := reply.getheader("Set-Cookie"):
            self.headers["Cookie"] = cookie.split(";")[0]
        return json.loads(body or "null")


@contextlib.contextmanager
def signed_in(folder):
    port = int(os.environ["PORT"])
    settings = {
        "DATA": f"{folder}/data",
        "ADMIN_EMAIL": ADMIN["email"],
        "ADMIN_PASSWORD": ADMIN["password"],
    }
    server = subprocess.Popen(
        [os.environ["PROGRAM"]], env=os.environ | settings, stderr=subprocess.DEVNULL
    )
    try:
        client = Client(port)
        client.wait_for_server()
        client.call("account/sign_in", **ADMIN)
        yield client
    finally:
        server.kill()
        server.wait()


def timed(client, name, **arguments):
    start = time.monotonic()
    result = client.call(name, **arguments)
    print(f"{name} {arguments}: {(time.monotonic() - start) * 1000:.0f} ms")
    return result


with tempfile.TemporaryDirectory() as folder:
    with signed_in(folder) as admin:
        for number in range(1, QUESTION_COUNT + 1):
            title = f"Why does kiln number{number}x stall? ".ljust(150, "?")
            wording = {"title": title, "details": "It's cold." * 1000, "topics": ["kilns"]}
            admin.call("questions/ask", wording=wording)
        admin.call("pledges/add", question_id=QUESTION_COUNT, seen=wording, points=100)

    with signed_in(folder) as admin:
        board = timed(admin, "board/list", filter={})
        assert board["counts"][0] == QUESTION_COUNT
        assert (board["cards"][0]["id"], board["cards"][0]["points"]) == (QUESTION_COUNT, 100)

        found = timed(admin, "board/list", filter={"search": "cold number77x"})
        assert [card["id"] for card in found["cards"]] == [77]
        assert timed(admin, "similar/to", title="kiln number77x")[0]["id"] == 77
        assert timed(admin, "topics/list") == [{"topic": "kilns", "count": QUESTION_COUNT}]
