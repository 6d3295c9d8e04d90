# Starts the built service, calls it and finds README.md's commands, for the scripts in this folder.
import http.client
import json
import os
import re
import socket
import subprocess
import time
from pathlib import Path

PORTS = [int(os.environ["PORT"]), int(os.environ["PORT"]) + 1]
TOKEN = "the-admin-token-for-this-script"

processes = []


def start(copy=0):
    port = PORTS[copy]
    env = {**os.environ, "ADMIN_TOKEN": TOKEN, "PORT": str(port)}
    with open(f"service-{port}.log", "w") as log:
        process = subprocess.Popen([os.environ["PROGRAM"]], env=env, stdout=log, stderr=log)
    processes.append(process)
    while process.poll() is None:
        try:
            return socket.create_connection(("127.0.0.1", port)).close()
        except ConnectionRefusedError:
            time.sleep(0.05)
    raise AssertionError("the service didn't start")


def stop():
    while processes:
        process = processes.pop()
        process.kill()
        process.wait()


def call(method, path, body=None, copy=0, statuses=(200, 201), token=TOKEN):
    connection = http.client.HTTPConnection("127.0.0.1", PORTS[copy], timeout=60)
    headers = {"Content-Type": "application/json", "Authorization": f"Bearer {token}"}
    connection.request(method, path, None if body is None else json.dumps(body), headers)
    response = connection.getresponse()
    reply = json.loads(response.read())
    connection.close()
    assert response.status in statuses, (method, path, response.status, reply)
    return reply


def add(path, **fields):
    return call("POST", path, fields)["id"]


def add_strip(rack, name, supply, rated_watts, count):
    outlets = [{"plug": "c14", "count": count}]
    return add("/strips", name=name, rack_id=rack, supply_id=supply, rated_watts=rated_watts, outlets=outlets)


def add_server(customer, rack, name, watts, outlets, is_promised=False):
    cords = [{"plug": "c14", "strip_id": strip, "outlet": outlet} for strip, outlet in outlets]
    return add("/servers", name=name, customer_id=customer, rack_id=rack, watts=watts,
               needs_two_supplies=is_promised, cords=cords)


def readme_commands(heading):
    readme = (Path(__file__).resolve().parent.parent / "README.md").read_text()
    section = re.search(rf"^#+ {heading}\n(.*?)^#", readme, re.M | re.S)
    assert section, f"README.md has no steps for {heading}"
    return "\n".join(re.findall(r"^    (.*)", section[1], re.M))
