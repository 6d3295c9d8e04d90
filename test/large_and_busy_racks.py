#!/usr/bin/env python3
# Runs two copies of the built service on one database. It retires a strip from the largest rack
# that the limits allow, without backups and with them, and then has technicians retire strips
# through both copies at once. They also correct strips and carry out a work order in the largest rack.
import random
import re
import time
from concurrent.futures import ThreadPoolExecutor

from service import add, add_server, add_strip, call, start, stop


def timed(what, action):
    began = time.monotonic()
    result = action()
    print(f"{what}: {time.monotonic() - began:.2f} s")
    return result


def retire_from_largest_rack(customer, supplies):
    """32 strips have 128 outlets each. The first is full, and the rest only just have room for it."""
    rng = random.Random(1)
    rack = add("/racks", name="largest")
    watts = [rng.randrange(80, 780) for _ in range(128)]
    old = add_strip(rack, "old", supplies[0], 1_000_000, 128)
    for at, each in enumerate(watts):
        add_server(customer, rack, f"moving {at}", each, [(old, at + 1)])

    for at in range(31):
        share = watts[at::31]
        used = 128 - len(share)
        strip = add_strip(rack, f"other {at}", supplies[at % 3], used + sum(share) + 20, 128)
        for first in range(1, used + 1, 8):
            outlets = [(strip, outlet) for outlet in range(first, min(first + 8, used + 1))]
            add_server(customer, rack, f"staying {at} {first}", 1, outlets)

    # With one server a little heavier, the search can't finish, and has to give up in good time.
    first_server = call("GET", f"/strips/{old}")["outlets"][0]["server_id"]
    call("PATCH", f"/servers/{first_server}", {"watts": watts[0] + 31 * 20})
    proposal = timed("hardest proposal", lambda: call("GET", f"/strips/{old}/proposal"))
    assert not proposal["is_best"] and len(proposal["moves"]) + len(proposal["unplaced"]) == 128
    call("PATCH", f"/servers/{first_server}", {"watts": watts[0]})

    proposal = timed("proposal", lambda: call("GET", f"/strips/{old}/proposal"))
    assert len(proposal["moves"]) == 128 and not proposal["unplaced"], proposal["unplaced"]
    timed("removal", lambda: call("POST", f"/strips/{old}/removal", {"moves": proposal["moves"]}))
    for strip in call("GET", f"/strips?rack_id={rack}", copy=1)["items"]:
        shown = call("GET", f"/strips/{strip['id']}", copy=1)
        assert shown["load_watts"] <= shown["rated_watts"]
        assert all("cord_id" in outlet for outlet in shown["outlets"])


def add_rack_with_backups(name, customer, supplies):
    """The same, but each server has a second cord on B or C, which bars a third of the strips."""
    rng = random.Random(2)
    rack = add("/racks", name=name)
    watts = [rng.randrange(80, 780) for _ in range(128)]
    old = add_strip(rack, "old", supplies[0], 1_000_000, 128)

    # Server n fits on strip n % 31, so its backup is a strip on another supply than that one's.
    backups = [rng.choice([at for at in range(31) if at % 3 not in (0, n % 31 % 3)]) for n in range(128)]
    servers = []
    for at in range(31):
        share = watts[at::31]
        backed = [n for n in range(128) if backups[n] == at]
        used = 128 - len(share) - len(backed)
        rated_watts = used + sum(share) + sum(watts[n] for n in backed) + 20
        strip = add_strip(rack, f"other {at}", supplies[at % 3], rated_watts, 128)
        for first in range(1, used + 1, 8):
            outlets = [(strip, outlet) for outlet in range(first, min(first + 8, used + 1))]
            add_server(customer, rack, f"beside {at} {first}", 1, outlets)
        for outlet, n in enumerate(backed, used + 1):
            servers.append(add_server(customer, rack, f"backed {n}", watts[n], [(old, n + 1), (strip, outlet)]))
    return rack, old, servers


def retire_with_backups(customer, supplies):
    _, old, servers = add_rack_with_backups("largest with backups", customer, supplies)
    proposal = timed("proposal with backups", lambda: call("GET", f"/strips/{old}/proposal"))
    assert len(proposal["moves"]) == 128 and not proposal["unplaced"], proposal["unplaced"]
    timed("removal with backups", lambda: call("POST", f"/strips/{old}/removal", {"moves": proposal["moves"]}))
    for server in servers:
        assert len({cord["supply_id"] for cord in call("GET", f"/servers/{server}")["cords"]}) == 2


def correct(strip, copy=0, **fields):
    """Returns the refusal's code, or None if the correction is accepted."""
    return call("PATCH", f"/strips/{strip}", fields, copy, statuses=(200, 409)).get("code")


def correct_in_largest_rack(owner, supplies):
    """Every outlet of 32 strips holds a cord of a promised server, and strips are paired by them."""
    rack = add("/racks", name="largest with promises")
    strips = [add_strip(rack, f"strip {at}", supplies[at % 2], 1_000_000, 128) for at in range(32)]
    for at in range(0, 32, 2):
        for outlet in range(1, 129):
            add_server(owner, rack, f"promised {at} {outlet}", 100, [(strips[at], outlet), (strips[at + 1], outlet)], True)

    last = strips[-1]
    assert timed("refused supply", lambda: correct(last, supply_id=supplies[0])) == "same_supply"
    at_risk = sorted(outlet["server_id"] for outlet in call("GET", f"/strips/{last}")["outlets"])
    error = call("PATCH", f"/strips/{last}", {"supply_id": supplies[0]}, statuses=(409,))["error"]
    assert [int(number) for number in re.findall(r"\d+", error)] == [128] + at_risk[:10], error
    assert timed("refused rating", lambda: correct(last, rated_watts=12_799)) == "overload"
    assert timed("correction", lambda: correct(last, name="x" * 100, supply_id=supplies[2], rated_watts=12_800)) is None
    assert correct(last, supply_id=supplies[1]) is None

    # Both strips of each pair are sent the same name, and then the same supply, through both copies.
    def race(what, refusal, fields):
        with ThreadPoolExecutor(16) as pool:
            codes = timed(what, lambda: list(pool.map(lambda at: correct(strips[at], at % 2, **fields(at)), range(32))))
        assert all({codes[at], codes[at + 1]} == {None, refusal} for at in range(0, 32, 2)), codes

    race("32 names at once", "name_taken", lambda at: {"name": f"pair {at // 2}"})
    race("32 supplies at once", "same_supply", lambda at: {"supply_id": supplies[2]})


def work_through_largest_order(owner, supplies):
    """Sixteen technicians do 128 steps through both copies, and try to take each step's outlet."""
    rack, old, servers = add_rack_with_backups("largest with an order", owner, supplies)
    moves = call("GET", f"/strips/{old}/proposal")["moves"]
    order = timed("opening", lambda: call("POST", f"/strips/{old}/work-order", {"moves": moves}))
    path = f"/work-orders/{order['id']}"
    assert len(timed("showing", lambda: call("GET", path, copy=1))["steps"]) == 128

    def intrude(move, copy=0):
        cords = [{"plug": "c14", "strip_id": move["strip_id"], "outlet": move["outlet"]}]
        body = {"name": "intruder", "customer_id": owner, "rack_id": rack, "watts": 1,
                "needs_two_supplies": False, "cords": cords}
        return call("POST", "/servers", body, copy, statuses=(409,))["code"]

    # Each of these is judged by trying all of the steps.
    assert timed("new server", lambda: intrude(moves[-1])) == "reserved"
    timed("change to a server", lambda: call("PATCH", f"/servers/{servers[0]}", {"watts": 1}))
    strip = timed("strip", lambda: call("GET", f"/strips/{moves[0]['strip_id']}"))
    staying = strip["outlets"][0]["cord_id"]
    timed("single move", lambda: call("POST", f"/cords/{staying}/move", {"strip_id": strip["id"], "outlet": 1}))
    assert timed("refused correction", lambda: correct(strip["id"], rated_watts=strip["load_watts"])) == "reserved"
    room = strip["load_watts"] + strip["reserved_watts"]
    assert timed("correction under an order", lambda: correct(strip["id"], rated_watts=room)) is None
    timed("step", lambda: call("POST", f"{path}/done", {"cord_id": moves[0]["cord_id"]}))

    def work(at):
        assert intrude(moves[at], at % 2) in ("reserved", "outlet_taken")
        assert call("POST", f"{path}/done", {"cord_id": moves[at]["cord_id"]}, at % 2)["steps"][at]["done"]

    with ThreadPoolExecutor(16) as pool:
        timed("all steps", lambda: list(pool.map(work, range(128))))

    assert timed("finishing", lambda: call("POST", f"{path}/finish"))["state"] == "finished"
    for strip in call("GET", f"/strips?rack_id={rack}")["items"]:
        shown = call("GET", f"/strips/{strip['id']}")
        assert shown["load_watts"] <= shown["rated_watts"] and shown["reserved_watts"] == 0
        assert all("cord_id" in outlet for outlet in shown["outlets"])
    for server in servers:
        assert len({cord["supply_id"] for cord in call("GET", f"/servers/{server}")["cords"]}) == 2


def retire_at_once(customer, supplies):
    """Each of 12 strips has two cords, and room for two more. Technicians try to retire them all."""
    rack = add("/racks", name="busy")
    strips = [add_strip(rack, f"strip {at}", supplies[at % 3], 400, 6) for at in range(12)]
    servers = [
        add_server(customer, rack, f"promised {at}", 100, [(strips[at], 1), (strips[at - 1], 2)], True)
        for at in range(12)
    ]

    def retire(at):
        for _ in range(5):
            moves = call("GET", f"/strips/{strips[at]}/proposal", copy=at % 2)["moves"]
            path = f"/strips/{strips[at]}/removal"
            if "error" not in call("POST", path, {"moves": moves}, at % 2, statuses=(200, 409)):
                return True
        return False

    with ThreadPoolExecutor(12) as pool:
        removed = sum(pool.map(retire, range(12)))

    left = [call("GET", f"/strips/{strip['id']}") for strip in call("GET", f"/strips?rack_id={rack}")["items"]]
    assert removed >= 1 and len(left) == 12 - removed
    assert sum(strip["load_watts"] for strip in left) == 2400
    assert all(strip["load_watts"] <= 400 for strip in left)
    for server in servers:
        assert len({cord["supply_id"] for cord in call("GET", f"/servers/{server}")["cords"]}) == 2


def main():
    try:
        start(copy=0)
        start(copy=1)
        customer = add("/accounts", name="ann", role="customer")
        supplies = [add("/supplies", name=name, has_generator=True) for name in "ABC"]
        retire_from_largest_rack(customer, supplies)
        retire_with_backups(customer, supplies)
        retire_at_once(customer, supplies)
        work_through_largest_order(add("/accounts", name="bo", role="customer"), supplies)
        correct_in_largest_rack(add("/accounts", name="cy", role="customer"), supplies)
    finally:
        stop()


main()
