"""Starts a built server and calls it, for the scripts here and in slow/. PORT and URL say where."""
import contextlib
import datetime
import http.client
import json
import os
import subprocess
import time
import uuid

ADMIN = {"email": "admin@example.com", "password": "a-long-password"}
FIRST_START = {"ADMIN_EMAIL": ADMIN["email"], "ADMIN_PASSWORD": ADMIN["password"]}
INDIA = datetime.timezone(datetime.timedelta(minutes=330))


def connect():
    return http.client.HTTPConnection("127.0.0.1", int(os.environ["PORT"]), timeout=60)


def wait_for_server():
    for _ in range(600):
        try:
            return connect().connect()
        except ConnectionError:
            time.sleep(0.1)
    raise SystemExit("the server didn't start")


class Client:
    def __init__(self, cookie=""):
        self.connection, self.cookie = connect(), cookie

    def post(self, export, arguments):
        headers = {
            "content-type": "application/json",
            "cookie": self.cookie,
            "origin": os.environ["URL"].rstrip("/"),
            "idempotency-key": str(uuid.uuid4()),
        }
        self.connection.request("POST", f"/_calls/{export}", json.dumps(arguments), headers)
        reply = self.connection.getresponse()
        return reply, reply.read()

    def call(self, export, **arguments):
        reply, body = self.post(export, arguments)
        assert reply.status < 300, (export, reply.status, body)
        self.cookie = reply.getheader("set-cookie", self.cookie).split(";")[0]
        return json.loads(body or "null")


def day(days_ahead):
    return str(datetime.datetime.now(INDIA).date() + datetime.timedelta(days=days_ahead))


def signed_in():
    """Returns a client for the admin."""
    client = Client()
    client.call("account/sign_in", **ADMIN)
    return client


@contextlib.contextmanager
def running(program, **settings):
    with open("server.log", "a") as log:
        server = subprocess.Popen([program], env={**os.environ, **settings}, stdout=log, stderr=log)
        try:
            wait_for_server()
            yield
        finally:
            server.terminate()
            server.wait()
