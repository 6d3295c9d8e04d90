#!/usr/bin/env python3
# Backs up and restores the built service's database, by running the commands that README.md shows.
import os
import subprocess
from pathlib import Path

from service import add, add_server, add_strip, call, readme_commands, start, stop


def follow_readme(heading):
    """Runs the commands under that heading as if they were pasted, and says if they ended well."""
    return subprocess.run(["sh", "-c", readme_commands(heading)]).returncode == 0


def psql(statement):
    command = ["psql", "-XAtc", statement, os.environ["DATABASE_URL"]]
    return subprocess.check_output(command, text=True).splitlines()


def register():
    """Every row of every table, without its token, and the next id of each."""
    tables = psql("select tablename from pg_tables where schemaname = 'public'")
    rows = {table: sorted(psql(f"select to_jsonb(t) - 'token_hash' from {table} t")) for table in tables}
    return rows, psql("select sequencename, last_value from pg_sequences order by 1")


def make_token(account):
    return call("POST", f"/accounts/{account}/token")["token"]


def expect_ended(tokens):
    for token in tokens:
        call("GET", "/supplies", statuses=(401,), token=token)
        call("POST", "/racks", {"name": "intruder's"}, statuses=(401,), token=token)


def open_half_done_order(customer):
    """Returns the order's path, and the cord whose step remains."""
    rack = add("/racks", name="R1")
    supplies = [add("/supplies", name=name, has_generator=True) for name in "ABE"]
    a, b, c = [add_strip(rack, name, supply, 9000, 16) for name, supply in zip("abc", supplies)]
    add_server(customer, rack, "web", 400, [(a, 1), (b, 1)], True)
    add_server(customer, rack, "db", 400, [(a, 2)])
    moves = call("GET", f"/strips/{a}/proposal?onto={c}")["moves"]
    path = f"/work-orders/{add(f'/strips/{a}/work-order', moves=moves)}"
    call("POST", f"{path}/done", {"cord_id": moves[0]["cord_id"]})
    return path, moves[1]["cord_id"]


def add_accounts_with_every_history():
    """Returns an account of each role for each count of tokens that it's to get before the backup and after."""
    return [
        (add("/accounts", name=f"{role} {before} {after}", role=role), before, after)
        for role in ("technician", "customer") for before in range(3) for after in range(3)
    ]


def main():
    start()
    tom, ann = add("/accounts", name="tom", role="technician"), add("/accounts", name="ann", role="customer")
    histories = [(tom, 1, 1), (ann, 1, 0)] + add_accounts_with_every_history()
    order, last_cord = open_half_done_order(ann)

    tokens = [make_token(account) for account, before, _ in histories for _ in range(before)]
    assert follow_readme("Backing up")
    backed_up = register()
    call("GET", "/supplies", token=tokens[0])
    tokens += [make_token(account) for account, _, after in histories for _ in range(after)]
    tokens.append(make_token(add("/accounts", name="late", role="technician")))

    # The second time, it's restored to an empty database, and has to end the first time's token too.
    for is_lost in (False, True):
        stop()
        if is_lost:
            psql("drop schema public cascade; create schema public")
        assert follow_readme("Restoring") and register() == backed_up
        start()
        expect_ended(tokens)

        call("PATCH", "/servers/1", {"watts": 9001}, statuses=(409,))  # by one of the database's rules
        call("POST", f"{order}/done", {"cord_id": last_cord})
        assert call("POST", f"{order}/finish")["state"] == "finished"

        tokens.append(make_token(tom))
        call("POST", "/racks", {"name": "R2"}, token=tokens[-1])
        stop()
        start()
        call("POST", "/racks", {"name": "R3"}, token=tokens[-1])

    # A backup that was cut short restores nothing, and so no token.
    stop()
    latest, whole = register(), Path("register.dump").read_bytes()
    for size in (0, len(whole) // 2, len(whole) - 100):
        Path("register.dump").write_bytes(whole[:size])
        assert not follow_readme("Restoring") and register() == latest
    start()
    expect_ended(tokens[:-1])


try:
    main()
finally:
    stop()
