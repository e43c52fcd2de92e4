#!/usr/bin/env python3
"""Fills the built server with years of business, then checks its totals and times its screens."""
import itertools
import os
import time
from concurrent.futures import ThreadPoolExecutor

from built_server import FIRST_START, Client, day, running, signed_in

JEWELERS, PARCELS_EACH, CORRECTIONS, PARTS, PASSES = 1_000, 10, 200, 500, 500


def add_history(client, name):
    """Adds a jeweler who has settled every parcel but their latest."""
    jeweler_id = client.call("jewelers/add", details={"name": name, "city": "Surat"})
    for left in reversed(range(PARCELS_EACH)):
        number = client.call(
            "parcels/lend", jeweler_id=jeweler_id, stones="Rounds", value=900, due=day(7)
        )
        if left > 0:
            seen = {"number": number, "is_out": True, "corrections": 0}
            client.call("parcels/settle", seen=seen, bought=300, returned=600)


def timed(client, export, **arguments):
    start = time.monotonic()
    result = client.call(export, **arguments)
    seconds = time.monotonic() - start
    print(f"{export}: {seconds * 1000:.0f} ms")
    assert seconds < 5, f"{export} is too slow"
    return result


def check_prompt(client, export, **arguments):
    """The call may be refused, but mustn't keep the server busy."""
    start = time.monotonic()
    reply, _ = client.post(export, arguments)
    seconds = time.monotonic() - start
    assert reply.status in (200, 400, 404) and seconds < 5, (
        f"{export} {str(arguments)[:50]} got {reply.status} after {seconds:.0f} s"
    )


def check_long_texts(client):
    """Fills each text that a query takes to nearly the most that a request can hold."""
    distinct, repeated = [f"stage:{n}" for n in range(140_000)], ["s"] * 900_000
    for parts, separator in itertools.product([distinct, repeated], [",", " ", ""]):
        text = separator.join(parts)
        for field in ["search", "filter", "sort"]:
            check_prompt(client, "register/page", query={field: text})
        check_prompt(client, "jewelers/one", id=text)
        check_prompt(client, "jewelers/name", id=text)
        check_prompt(client, "notes/about", jeweler_id=text)


def check_many_corrections(client):
    """Corrects the first parcel again and again, giving the longest reason each time."""
    for count in range(CORRECTIONS):
        seen = {"number": 1, "is_out": False, "corrections": count}
        amounts = {"bought": count, "returned": 900 - count}
        client.call("corrections/correct_amounts", seen=seen, reason="र" * 200, **amounts)
    assert len(timed(client, "trail/of_parcel", number=1)) == 1 + CORRECTIONS


def check_many_parts(client):
    """Takes a parcel back a rupee at a time, naming the longest stones, and mends two parts."""
    jeweler_id = client.call("jewelers/add", details={"name": "Piecemeal", "city": "Surat"})
    number = client.call(
        "parcels/lend", jeweler_id=jeweler_id, stones="Melee", value=PARTS + 1, due=day(7)
    )

    def seen(parts, corrections=0):
        return {"number": number, "is_out": True, "corrections": corrections, "parts": parts}

    part = {"bought": 0, "returned": 1, "stones": "💎" * 200}
    for count in range(PARTS - 1):
        client.call("parts/record", seen=seen(count), **part)
    timed(client, "parts/record", seen=seen(PARTS - 1), **part)
    mended = {"part_number": PARTS, "bought": 1, "returned": 0, "reason": "A typo"}
    timed(client, "corrections/correct_part", seen=seen(PARTS), **mended)
    timed(client, "corrections/strike_out_part", seen=seen(PARTS, 1), part_number=1, reason="Twice")
    settled = timed(client, "parcels/settle", seen=seen(PARTS - 1, 2), bought=0, returned=2)
    assert settled["rung"] == 2
    assert len(timed(client, "parcels/one", number=number)["parts"]) == PARTS - 1
    assert len(timed(client, "trail/of_parcel", number=number)) == PARTS + 3


def check_long_chain(client):
    """Passes one lot from shop to shop, with the longest stones, and each buys a rupee of it."""
    shops = client.call("jewelers/list")[:PASSES + 1]
    before = client.call("overview/get", scope="everyone")["out"]
    number = client.call(
        "parcels/lend", jeweler_id=shops[0]["id"], stones="Melee", value=PASSES + 1, due=day(7)
    )
    for passed, shop in enumerate(shops[1:]):
        seen = {"number": number, "is_out": True, "corrections": 0}
        onward = {"jeweler_id": shop["id"], "stones": "💎" * 200, "due": day(90)}
        arguments = {"seen": seen, "bought": 1, "returned": PASSES - passed, "onward": onward}
        send = timed if shop is shops[-1] else Client.call
        number = send(client, "passing_on/record", **arguments)["number"]
    after = client.call("overview/get", scope="everyone")["out"]
    assert after == {"value": before["value"] + 1, "parcel_count": before["parcel_count"] + 1}
    assert len(timed(client, "trail/of_parcel", number=number)) == 1


def check_large_book():
    cookie = signed_in().cookie
    with ThreadPoolExecutor(8) as pool:
        list(pool.map(lambda n: add_history(Client(cookie), f"Shop {n}"), range(JEWELERS)))

    admin = Client(cookie)
    check_many_corrections(admin)
    overview = timed(admin, "overview/get", scope="everyone")
    assert overview["out"] == {"value": 900 * JEWELERS, "parcel_count": JEWELERS}
    assert [row["rung"] for row in timed(admin, "jewelers/list")] == [5] * JEWELERS
    found = timed(admin, "register/page", query={"search": "rounds", "sort": "jeweler"})
    assert found["total"] == JEWELERS * PARCELS_EACH
    check_long_chain(admin)
    check_many_parts(admin)
    check_long_texts(admin)


with running(os.environ["PROGRAM"], **FIRST_START):
    check_large_book()
