"""Starts the built server and calls it, for the scripts here and in slow/."""
import json
import os
import subprocess
import sys
import time
import urllib.error
import urllib.request
from collections import defaultdict
from contextlib import contextmanager
from decimal import Decimal

ADMIN = "a token that only these scripts use"
PROGRAM = os.environ.get("PROGRAM", "tmp/main")
URL = os.environ.get("URL", f"http://127.0.0.1:{os.environ.get('PORT', 8080)}")

slowest = defaultdict(float)


def call(method, path, body=None, token=ADMIN):
    """Returns the reply's JSON, with amounts as Decimals. Any refusal ends the script."""
    data = None if body is None else json.dumps(body, separators=",:", default=float).encode()
    headers = {"Authorization": f"Bearer {token}", "Content-Type": "application/json"}
    request = urllib.request.Request(URL + path, data, headers, method=method)
    began = time.monotonic()
    try:
        reply = urllib.request.urlopen(request, timeout=60).read()
    except urllib.error.HTTPError as error:
        sys.exit(f"{method} {path}: {error.code} {error.read()}")

    kind = f"{method} {path.split('?')[0].split('/')[-1].rstrip('0123456789-')}"
    slowest[kind] = max(slowest[kind], time.monotonic() - began)
    return json.loads(reply, parse_float=Decimal) if reply else None


def print_slowest():
    for kind, seconds in slowest.items():
        print(f"{seconds:6.2f} s  {kind}")


def open_review(first_day, last_day, **options):
    """Returns the new review's path."""
    review = call("POST", "/reviews", {"first_day": first_day, "last_day": last_day, **options})
    return f"/reviews/{review['id']}"


def read_list(review, query="", token=ADMIN):
    """Yields the people on every page of a review's list."""
    after = ""
    while after is not None:
        page = call("GET", f"{review}/people?after={after}{query}", token=token)
        yield from page["items"]
        after = page.get("next")


@contextmanager
def server(log=None, **settings):
    """Runs the server for the length of a `with` block, which starts once it's ready."""
    environment = {**os.environ, "ADMIN_TOKEN": ADMIN, **settings}
    process = subprocess.Popen([PROGRAM], env=environment, stderr=log)
    try:
        wait_until_ready(process)
        yield
    finally:
        process.terminate()
        process.wait()


def wait_until_ready(process):
    deadline = time.monotonic() + 60
    while process.poll() is None and time.monotonic() < deadline:
        try:
            urllib.request.urlopen(URL + "/healthz", timeout=5)
            return
        except OSError:
            time.sleep(0.1)
    sys.exit("the server didn't start")
