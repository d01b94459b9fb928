"""Starts and calls the built server, for the scripts beside this file."""
import http.client
import json
import os
import subprocess
import threading
import time
from concurrent.futures import ThreadPoolExecutor

FRONT_END, STAFF = "front-end-token-for-the-script", "staff-token-for-the-script"

connections = threading.local()
slowest = {}


def start(**settings):
    tokens = {"FRONT_END_TOKENS": f"web:{FRONT_END}", "STAFF_TOKENS": f"sam:{STAFF}"}
    server = subprocess.Popen(
        [os.environ["PROGRAM"]],
        env={**os.environ, **tokens, **settings},
        stdout=subprocess.PIPE,
        stderr=open("server.log", "a"),
    )
    assert server.stdout.readline(), "the server didn't start"
    vars(connections).clear()
    return server


def send(token, route, *parts, body=None, headers={}):
    """Returns the status and the reply. `route` is a method and a path, with {} for each of `parts`."""
    if not hasattr(connections, "own"):
        connections.own = http.client.HTTPConnection("127.0.0.1", int(os.environ["PORT"]), timeout=60)
    method, path = route.format(*parts).split(" ")
    headers = {"authorization": f"Bearer {token}", "content-type": "application/json", **headers}
    began = time.monotonic()
    connections.own.request(method, path, None if body is None else json.dumps(body), headers)
    response = connections.own.getresponse()
    reply = response.read()
    slowest[route] = max(slowest.get(route, 0), time.monotonic() - began)
    return response.status, json.loads(reply) if reply else None


def call(token, route, *parts, status=None, **options):
    """Like `send`, but expects that status, or else success."""
    got, reply = send(token, route, *parts, **options)
    assert got in ([status] if status else [200, 201, 204]), (route, got, str(reply)[:300])
    return reply


def for_each(work, items):
    with ThreadPoolExecutor(16) as pool:
        return list(pool.map(work, items))


def all_pages(route, *parts, token=STAFF):
    items, cursor = [], ""
    while cursor is not None:
        page = call(token, route + "limit=200&from={}", *parts, cursor)
        items += page["items"]
        cursor = page["next"]
    return items


def print_slowest():
    for route, seconds in sorted(slowest.items()):
        print(f"{seconds * 1000:6.0f} ms  {route}")
