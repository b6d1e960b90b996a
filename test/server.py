"""Starts the built server and sends it requests, for the scripts in this folder."""
import http.client
import json
import os
import socket
import subprocess
import threading
import time
from concurrent.futures import ThreadPoolExecutor

PORT = int(os.environ["PORT"])
ADMIN = {"name": "root", "password": "a password for tests"}

local = threading.local()
token = ""


def start():
    """Starts the server, and waits until it's listening."""
    settings = {"ADMIN_NAME": ADMIN["name"], "ADMIN_PASSWORD": ADMIN["password"]}
    with open("server.log", "a") as log:
        server = subprocess.Popen([os.environ["PROGRAM"]], env={**os.environ, **settings}, stderr=log)
    while server.poll() is None:
        try:
            socket.create_connection(("127.0.0.1", PORT)).close()
            local.connection = None
            return server
        except ConnectionRefusedError:
            time.sleep(0.05)
    raise AssertionError("the server didn't start")


def send(method, path, body=None):
    """Returns the JSON of a response, which has to be a success."""
    if not getattr(local, "connection", None):
        local.connection = http.client.HTTPConnection("127.0.0.1", PORT, timeout=120)
    headers = {"Content-Type": "application/json", "Authorization": f"Bearer {token}"}
    local.connection.request(method, path, None if body is None else json.dumps(body), headers)
    response = local.connection.getresponse()
    text = response.read()
    assert response.status < 300, (method, path, response.status, text)
    return json.loads(text)


def send_all(requests, at_once):
    with ThreadPoolExecutor(at_once) as pool:
        list(pool.map(lambda request: send(*request), requests))
    local.connection = None  # The server may have closed it meanwhile.


def log_in():
    global token
    token = send("POST", "/login", ADMIN)["token"]
