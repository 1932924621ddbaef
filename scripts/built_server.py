"""Starts the built server for a script in test/, and calls it as the page would."""
import contextlib
import http.client
import json
import os
import pathlib
import re
import subprocess
import time

PASSWORD = "a-password"


class Client:
    def __init__(self):
        port = int(os.environ["PORT"])
        self.connection = http.client.HTTPConnection("127.0.0.1", port, timeout=30)
        self.headers = {"Content-Type": "application/json", "Origin": f"http://127.0.0.1:{port}"}

    def wait_for_server(self):
        for _ in range(300):
            with contextlib.suppress(ConnectionRefusedError):
                return self.connection.connect()
            time.sleep(0.1)
        raise TimeoutError("the server didn't start")

    def attempt(self, export, **arguments):
        """Returns the reply's status and its JSON."""
        body = json.dumps(arguments, ensure_ascii=False).encode()
        self.connection.request("POST", f"/_calls/{export}", body, self.headers)
        reply = self.connection.getresponse()
        if cookie := reply.getheader("Set-Cookie"):
            self.headers["Cookie"] = cookie.split(";")[0]
        return reply.status, json.loads(reply.read() or "null")

    def call(self, export, **arguments):
        status, result = self.attempt(export, **arguments)
        assert status == 200, (export, status, result)
        return result

    def timed_call(self, export, **arguments):
        start = time.monotonic()
        result = self.call(export, **arguments)
        print(f"{export} {arguments}: {(time.monotonic() - start) * 1000:.0f} ms")
        return result


class Server:
    def __init__(self, log):
        self.log = log
        self.admin = Client()
        self.admin.wait_for_server()
        self.admin.call("account/sign_in", email="admin@example.com", password=PASSWORD)

    def join(self, name):
        member, email = Client(), f"{name}@example.com"
        details = {"name": name, "email": email, "password": PASSWORD}
        member.call("account/join", code=None, **details)
        member.call("account/join", code=self.mailed_code(email), **details)
        return member

    def mailed_code(self, email):
        mail = re.compile(rf'to "{re.escape(email)}".*?mail: +([\w-]+)\n', re.DOTALL)
        for _ in range(1500):
            if found := mail.search(self.log.read_text()):
                return found[1]
            time.sleep(0.02)
        raise TimeoutError(f"no code was mailed to {email}")


@contextlib.contextmanager
def running(folder, **settings):
    settings |= {
        "DATA": f"{folder}/data",
        "ADMIN_EMAIL": "admin@example.com",
        "ADMIN_PASSWORD": PASSWORD,
        "SMTP": "log",
    }
    log = pathlib.Path(folder, "log")
    with log.open("w") as output:
        process = subprocess.Popen([os.environ["PROGRAM"]], env=os.environ | settings, stderr=output)
    try:
        yield Server(log)
    finally:
        process.kill()
        process.wait()
