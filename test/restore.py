#!/usr/bin/env python3
# Backs up the built server's database, replaces a token, and restores the backup.
import subprocess

from service import PORTS, add, add_server, add_strip, call, start, stop


def back_up():
    subprocess.run(["sh", "-ec", 'pg_dump -Fc -f register.dump "$DATABASE_URL"'], check=True)


def restore():
    subprocess.run(["sh", "-ec", 'pg_restore --clean -d "$DATABASE_URL" register.dump'], check=True)


def make_token(account):
    return call("POST", f"/accounts/{account}/token")["token"]


def open_half_done_order(customer):
    """Returns the order's path, and the cord whose step remains."""
    rack = add("/racks", name="R1")
    supplies = [add("/supplies", name=name, has_generator=True) for name in "ABE"]
    a, b, c = [add_strip(rack, name, supply, 9000, 16) for name, supply in zip("abc", supplies)]
    add_server(customer, rack, "web", 400, [(a, 1), (b, 1)], True)
    add_server(customer, rack, "db", 400, [(a, 2)])
    moves = call("GET", f"/strips/{a}/proposal?onto={c}")["moves"]
    path = f"/work-orders/{add(f'/strips/{a}/work-order', moves=moves)}"
    call("POST", f"{path}/done", {"cord_id": moves[0]["cord_id"]})
    return path, moves[1]["cord_id"]


def main(servers):
    start(PORTS[0], servers)
    tom, sue = [add("/accounts", name=name, role="technician") for name in ("tom", "sue")]
    ann = add("/accounts", name="ann", role="customer")
    tokens = [make_token(account) for account in (tom, sue, ann)]
    order, last_cord = open_half_done_order(ann)
    back_up()
    tokens.append(make_token(tom))

    stop(servers)
    restore()
    start(PORTS[0], servers)
    for token in tokens:
        call("POST", "/racks", {"name": "R2"}, statuses=(401,), token=token)

    call("POST", f"{order}/done", {"cord_id": last_cord})
    assert call("POST", f"{order}/finish")["state"] == "finished"

    renewed = make_token(tom)
    call("POST", "/racks", {"name": "R2"}, token=renewed)
    stop(servers)
    start(PORTS[0], servers)
    call("POST", "/racks", {"name": "R3"}, token=renewed)


running = []
try:
    main(running)
finally:
    stop(running)
