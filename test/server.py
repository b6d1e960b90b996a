"""Runs the built server and sends it requests, for the scripts in this folder and in slow/.

The program's path is in PROGRAM, and a free port in PORT.
"""
import contextlib
import http.client
import json
import os
import socket
import subprocess
import threading
import time
from concurrent.futures import ThreadPoolExecutor

PORT = int(os.environ["PORT"])
ADMIN = {"name": "root", "password": "a long password"}

local = threading.local()
token = ""


@contextlib.contextmanager
def running(data="data", logs_in=True):
    """Runs the server on the folder `data`, and kills it afterward. Without a login, the last one's token is sent."""
    global token
    settings = {"ADMIN_NAME": ADMIN["name"], "ADMIN_PASSWORD": ADMIN["password"], "DATA": data}
    with open("server.log", "a") as log:
        server = subprocess.Popen([os.environ["PROGRAM"]], env={**os.environ, **settings}, stderr=log)
    try:
        wait_until_listening(server)
        if logs_in:
            token = send("POST", "/login", ADMIN)["token"]
        yield server
    finally:
        server.kill()
        server.wait()


def wait_until_listening(server):
    while server.poll() is None:
        try:
            socket.create_connection(("127.0.0.1", PORT)).close()
            local.connection = None
            return
        except ConnectionRefusedError:
            time.sleep(0.05)
    raise AssertionError("the server didn't start")


def send(method, path, body=None):
    """Returns the JSON of a response, which has to be a success."""
    if not getattr(local, "connection", None):
        local.connection = http.client.HTTPConnection("127.0.0.1", PORT, timeout=120)
    headers = {"Content-Type": "application/json", "Authorization": f"Bearer {token}"}
    local.connection.request(method, path, None if body is None else json.dumps(body), headers)
    response = local.connection.getresponse()
    text = response.read()
    assert response.status < 300, (method, path, response.status, text)
    return json.loads(text)


def send_all(requests, at_once):
    with ThreadPoolExecutor(at_once) as pool:
        list(pool.map(lambda request: send(*request), requests))
    local.connection = None  # The server may have closed it meanwhile.


def put_problems(ids, seasonal=False):
    send_all([("PUT", f"/problems/{id}", {"name": id, "seasonal": seasonal}) for id in ids], 32)


def put_villages(places):
    """Lists the villages in a dict from each id to its latitude and longitude."""
    send_all([("PUT", f"/villages/{id}", {"name": f"Village {id}", "latitude": y, "longitude": x})
              for id, (y, x) in places.items()], 32)


def post_calls(calls):
    send_all([("POST", "/calls/batch", {"calls": calls[n:n + 1000]}) for n in range(0, len(calls), 1000)], 2)


def scan(through, seed=1, meanwhile=lambda: time.sleep(0.02)):
    """Runs a scan, which has to succeed, and returns its number. It calls `meanwhile` as it waits."""
    number = send("POST", "/scans", {"through": str(through), "seed": seed})["id"]
    while (status := send("GET", f"/scans/{number}")["status"]) == "waiting":
        meanwhile()
    assert status == "done", (number, status)
    return number


def report(number, problem=""):
    """Returns the first 200 of that scan's clusters as `items`, and its summary as `scan`."""
    return send("GET", f"/clusters?scan={number}&problem={problem}&limit=200")
