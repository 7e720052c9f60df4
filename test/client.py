"""Starts the built server for a script, and calls it and its database."""
import http.client
import json
import os
import secrets
import subprocess
import time

TOKEN = secrets.token_hex(16)
PSQL = ["psql", "-XAtq", os.environ["DATABASE_URL"]]


def send(method, path, body=None, key=None, token=TOKEN):
    connection = http.client.HTTPConnection("127.0.0.1", int(os.environ["PORT"]), timeout=120)
    headers = {"authorization": f"Bearer {token}", "content-type": "application/json"}
    if key is not None:
        headers["idempotency-key"] = key
    connection.request(method, path, None if body is None else json.dumps(body), headers)
    reply = connection.getresponse()
    text = reply.read()
    connection.close()
    return reply.status, text


def call(method, path, body=None, status=200, key=None, token=TOKEN):
    answered, text = send(method, path, body, key, token)
    assert status in (answered, None), (method, path, answered, text[:300])
    return json.loads(text) if text else None


def timed(method, path, *rest, **options):
    """Makes the call, and prints how long it took."""
    began = time.monotonic()
    reply = call(method, path, *rest, **options)
    print(f"{time.monotonic() - began:.2f} s: {method} {path}")
    return reply


def run_sql(statements):
    return subprocess.check_output(PSQL + ["-c", statements], text=True)


def wait_for_server():
    for _ in range(600):
        try:
            return call("GET", "/agencies")
        except OSError:
            time.sleep(0.1)
    raise SystemExit("the server didn't start")


def run(check):
    server = subprocess.Popen([os.environ["PROGRAM"]], env={**os.environ, "ADMIN_TOKEN": TOKEN})
    try:
        wait_for_server()
        check()
    finally:
        server.terminate()
        server.wait()
