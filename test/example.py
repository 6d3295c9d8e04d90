#!/usr/bin/env python3
# Runs README.md's example on the built service, and then its steps for swapping two supplies.
import json
import os
import subprocess

from service import PORTS, TOKEN, call, readme_commands, start, stop


def replies_to(*headings):
    """Runs the commands under those headings in one shell, and returns what they print, line by line."""
    commands = "\n".join(map(readme_commands, headings)).replace(":8080", f":{PORTS[0]}")
    printed = subprocess.check_output(["sh", "-ec", commands], env={**os.environ, "ADMIN_TOKEN": TOKEN}, text=True)
    return [json.loads(line) for line in printed.splitlines() if line]


def main():
    start()
    replies = replies_to("An example", "When a true correction is refused")
    assert not any("error" in reply for reply in replies), replies

    stuck, placed = [reply for reply in replies if "unplaced" in reply]
    assert [cord["cord_id"] for cord in stuck["unplaced"]] == [1, 3]
    [removal] = [reply for reply in replies if list(reply) == ["moves"]]
    assert placed["moves"] == removal["moves"] and not placed["unplaced"]

    [outage] = [reply for reply in replies if "items" in reply]
    assert [server["name"] for server in outage["items"]] == ["db"]
    strips = call("GET", "/strips")["items"]
    assert [(strip["name"], strip["supply_id"]) for strip in strips] == [("left", 2), ("new right", 1)]


try:
    main()
finally:
    stop()
