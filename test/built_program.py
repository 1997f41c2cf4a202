"""Helpers for the scripts that run the built program."""
import concurrent.futures
import contextlib
import http.client
import json
import os
import subprocess
import threading
import time

ADMIN = "the admin's token for scripts"


def call(token, method, path, body=None, expect=200):
    connection = http.client.HTTPConnection("127.0.0.1", int(os.environ["PORT"]), timeout=120)
    headers = {"Authorization": f"Bearer {token}", "Content-Type": "application/json"}
    began = time.monotonic()
    connection.request(method, path, body and json.dumps(body), headers)
    reply = connection.getresponse()
    text = reply.read()
    print(f"{method} {path}: {reply.status}, {len(text)} bytes, {time.monotonic() - began:.2f} s")
    assert reply.status == expect, text[:500]
    return json.loads(text) if text else None


def sql(statement):
    command = ["psql", os.environ["DATABASE_URL"], "-qAt", "-v", "ON_ERROR_STOP=1", "-c", statement]
    return subprocess.check_output(command, text=True).strip()


def wait_for_server():
    for _ in range(300):
        try:
            return call(ADMIN, "GET", "/companies")
        except ConnectionError:
            time.sleep(0.1)
    raise SystemExit("the server didn't start")


def add_company(name):
    company = call(ADMIN, "POST", "/companies", {"name": name}, 201)
    person = {"name": name, "role": "company", "company_id": company["id"]}
    account = call(ADMIN, "POST", "/accounts", person, 201)
    token = call(ADMIN, "POST", f"/accounts/{account['id']}/token", expect=201)["token"]
    call(token, "POST", "/branches", {"name": name}, 201)
    return token


@contextlib.contextmanager
def daily_work(tokens):
    """Each company adds two devices a second, which no offer shows. None may be refused."""
    stop = threading.Event()

    def work(company, token):
        count = 0
        while not stop.wait(0.5):
            count += 1
            device = {"name": "Spare", "serial": f"SPARE-{company}-{count}"}
            call(token, "POST", "/devices", device, 201)

    with concurrent.futures.ThreadPoolExecutor(len(tokens)) as pool:
        workers = [pool.submit(work, company, token) for company, token in enumerate(tokens)]
        try:
            yield
        finally:
            stop.set()
        for worker in workers:
            worker.result()


@contextlib.contextmanager
def serving():
    server = subprocess.Popen([os.environ["PROGRAM"]], env={**os.environ, "ADMIN_TOKEN": ADMIN})
    try:
        wait_for_server()
        yield
    finally:
        server.terminate()
        server.wait()
