#!/usr/bin/env python3
"""Follows "Putting it online" in a fresh clone of the last commit, and then restores backups."""
import os
import pathlib
import random
import re
import shutil
import socket
import subprocess
import sys
import tempfile
import time
from concurrent.futures import ThreadPoolExecutor

PROJECT = pathlib.Path(__file__).resolve().parent.parent
sys.path.insert(0, str(PROJECT / "test"))

from built_server import FIRST_START, day, running, signed_in


def commands_in_readme(beginning):
    section = pathlib.Path("clone/README.md").read_text().split("## Putting it online")[1]
    commands = re.findall(f"`((?:{beginning}) [^`]*)`", section)
    assert commands, f"README.md has no command that begins with {beginning}"
    return commands


def release():
    subprocess.run(["git", "clone", "--quiet", PROJECT, "clone"], check=True)
    for command in commands_in_readme("stet release|stet deploy"):
        subprocess.run(command.split(), cwd="clone", check=True)
    assert os.path.isfile("clone/Dockerfile")

    # Only what's shipped is used from here on.
    shutil.copytree("clone/out", "out")


def lend(client, jeweler_id, value):
    client.call("parcels/lend", jeweler_id=jeweler_id, stones="Rounds", value=value, due=day(7))


def total_out(client):
    return client.call("overview/get", scope="everyone")["out"]


def back_up(new_folder):
    [command] = commands_in_readme("out/backup")
    folders = {"FOLDER": "book", "NEW_FOLDER": new_folder}
    subprocess.run([folders.get(word, word) for word in command.split()], check=True)


def total_in_backup(folder):
    with running("out/main", DATA=folder, DATA_THERE="1"):
        return total_out(signed_in())


def check_backup():
    with running("out/main", DATA="book", **FIRST_START):
        admin = signed_in()
        lend(admin, admin.call("jewelers/add", details={"name": "Shah", "city": "Pune"}), 60_000)
        back_up("copy")
    assert total_in_backup("copy") == {"value": 60_000, "parcel_count": 1}


def check_backups_while_lending():
    """Each has every parcel that was lent before it began, and none from after it ended."""
    def keep_lending(client):
        mehta = client.call("jewelers/add", details={"name": "Mehta", "city": "Pune"})
        for _ in range(300):
            lend(client, mehta, 1)
            time.sleep(random.uniform(0, 0.04))

    bounds = {}
    with running("out/main", DATA="book"), ThreadPoolExecutor() as pool:
        admin, lending = signed_in(), pool.submit(keep_lending, signed_in())
        while not lending.done():
            folder, before = f"copy-{len(bounds)}", total_out(admin)["value"]
            back_up(folder)
            bounds[folder] = before, total_out(admin)["value"]
            time.sleep(0.2)
        lending.result()
    for folder, (before, after) in bounds.items():
        assert before <= total_in_backup(folder)["value"] <= after, folder


with socket.create_server(("127.0.0.1", 0)) as unused:
    port = unused.getsockname()[1]
os.environ.update(PORT=str(port), URL=f"http://127.0.0.1:{port}")

with tempfile.TemporaryDirectory() as folder:
    os.chdir(folder)
    release()
    check_backup()
    check_backups_while_lending()
print("It was released, and each backup has the book.")
