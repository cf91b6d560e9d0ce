# Calls the server, and keeps each route's slowest time.
import http.client
import json
import os
import re
import time
from collections import defaultdict
from decimal import Decimal

TREASURER = "the-treasurer's-token-for-this-test"

slowest = defaultdict(float)


def to_json(value):
    return float(value) if isinstance(value, Decimal) else value.isoformat()


def call(method, path, body=None, token=TREASURER, statuses=range(200, 300)):
    began = time.monotonic()
    connection = http.client.HTTPConnection("127.0.0.1", int(os.environ["PORT"]), timeout=120)
    headers = {"Content-Type": "application/json", "Authorization": f"Bearer {token}"}
    sent = body and json.dumps(body, default=to_json, ensure_ascii=False).encode()
    connection.request(method, path, sent, headers)
    reply = connection.getresponse()
    text = reply.read()
    connection.close()
    assert reply.status in statuses, (method, path, reply.status, text)
    route = f"{method} /{re.split('[/?]', path)[1]}"
    slowest[route] = max(slowest[route], time.monotonic() - began)
    return json.loads(text, parse_float=Decimal) if text else None


def add(path, **body):
    return call("POST", path, body)["id"]
