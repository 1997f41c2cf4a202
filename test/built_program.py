"""Helpers for the scripts that run the built program."""
import concurrent.futures
import contextlib
import http.client
import itertools
import json
import math
import os
import subprocess
import threading
import time

ADMIN = "the admin's token for scripts"
SERIALS = itertools.count(1)


def call(token, method, path, body=None, expect=200, within=math.inf):
    """Returns the reply's JSON. It has to have this status, and come within this many seconds."""
    connection = http.client.HTTPConnection("127.0.0.1", int(os.environ["PORT"]), timeout=120)
    headers = {"Authorization": f"Bearer {token}", "Content-Type": "application/json"}
    began = time.monotonic()
    connection.request(method, path, body and json.dumps(body), headers)
    reply = connection.getresponse()
    text = reply.read()
    taken = time.monotonic() - began
    print(f"{method} {path}: {reply.status}, {len(text)} bytes, {taken:.2f} s")
    assert reply.status == expect, text[:500]
    assert taken < within, f"{method} {path} took {taken:.0f} s"
    return json.loads(text) if text else None


def sql(statement):
    command = ["psql", os.environ["DATABASE_URL"], "-qAt", "-v", "ON_ERROR_STOP=1", "-c", statement]
    return subprocess.check_output(command, text=True).strip()


def wait_for_server():
    for _ in range(300):
        try:
            return call(ADMIN, "GET", "/companies")
        except ConnectionError:
            time.sleep(0.1)
    raise SystemExit("the server didn't start")


def add_company(name):
    company = call(ADMIN, "POST", "/companies", {"name": name}, 201)
    person = {"name": name, "role": "company", "company_id": company["id"]}
    account = call(ADMIN, "POST", "/accounts", person, 201)
    token = call(ADMIN, "POST", f"/accounts/{account['id']}/token", expect=201)["token"]
    call(token, "POST", "/branches", {"name": name}, 201)
    return token


@contextlib.contextmanager
def repeating(action, pause):
    """Calls `action` in the background, `pause` seconds apart, and fails if it does."""
    stop = threading.Event()

    def repeat():
        while not stop.wait(pause):
            action()

    with concurrent.futures.ThreadPoolExecutor(1) as pool:
        worker = pool.submit(repeat)
        try:
            yield
        finally:
            stop.set()
        worker.result()


def daily_work(token, within=math.inf):
    """The company adds two devices a second, which no offer shows. None may be refused."""
    def add_device():
        device = {"name": "Spare", "serial": f"SPARE-{next(SERIALS)}"}
        call(token, "POST", "/devices", device, 201, within)

    return repeating(add_device, pause=0.5)


@contextlib.contextmanager
def running():
    server = subprocess.Popen([os.environ["PROGRAM"]], env={**os.environ, "ADMIN_TOKEN": ADMIN})
    try:
        yield
    finally:
        server.terminate()
        server.wait()


@contextlib.contextmanager
def serving():
    with running():
        wait_for_server()
        yield
