#!/usr/bin/env python3
"""Follows "Putting it online" in a fresh clone of the last commit, and then restores a backup."""
import os
import pathlib
import re
import shutil
import socket
import subprocess
import sys
import tempfile

PROJECT = pathlib.Path(__file__).resolve().parent.parent
sys.path.insert(0, str(PROJECT / "test"))

from built_server import FIRST_START, day, running, signed_in


def commands_in_readme(beginning):
    section = pathlib.Path("clone/README.md").read_text().split("## Putting it online")[1]
    commands = re.findall(f"`((?:{beginning}) [^`]*)`", section)
    assert commands, f"README.md has no command that begins with {beginning}"
    return commands


def release():
    subprocess.run(["git", "clone", "--quiet", PROJECT, "clone"], check=True)
    for command in commands_in_readme("stet release|stet deploy"):
        subprocess.run(command.split(), cwd="clone", check=True)
    assert os.path.isfile("clone/Dockerfile")

    # Only what's shipped is used from here on.
    shutil.copytree("clone/out", "out")


def lend_and_back_up():
    with running("out/main", DATA="book", **FIRST_START):
        admin = signed_in()
        shah = admin.call("jewelers/add", details={"name": "Shah", "city": "Pune"})
        admin.call("parcels/lend", jeweler_id=shah, stones="Rounds", value=60_000, due=day(7))
        [command] = commands_in_readme("out/backup")
        folders = {"FOLDER": "book", "NEW_FOLDER": "copy"}
        subprocess.run([folders.get(word, word) for word in command.split()], check=True)


def check_backup():
    with running("out/main", DATA="copy", DATA_THERE="1"):
        out = signed_in().call("overview/get", scope="everyone")["out"]
        assert out == {"value": 60_000, "parcel_count": 1}, out


with socket.create_server(("127.0.0.1", 0)) as unused:
    port = unused.getsockname()[1]
os.environ.update(PORT=str(port), URL=f"http://127.0.0.1:{port}")

with tempfile.TemporaryDirectory() as folder:
    os.chdir(folder)
    release()
    lend_and_back_up()
    check_backup()
print("It was released, and its backup has the parcel.")
