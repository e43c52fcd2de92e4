#!/usr/bin/env python3
"""Looks for guards that `stet prove` accepts and a release refuses, without the wait for a release.

Under `must only panic explicitly`, a release won't use claims to prove a guard in a file that the
page imports. Code with such a guard goes in a file of its own, as src/mending.stet does.
"""
import os
import pathlib
import re
import subprocess

PROJECT = pathlib.Path(__file__).resolve().parent.parent

page = "".join(file.read_text() for file in (PROJECT / "site/src").glob("*.stet"))
imported = set(re.findall(r"^import \.\./\.\./([\w/]+)", page, re.MULTILINE))
report = subprocess.run(
    ["stet", "check", "-v", "src/main.stet"], cwd=PROJECT, capture_output=True, text=True, check=True
)
left_to_claims = re.findall(
    r"^([\w/]+)\.stet:(\d+):.* left to the prover of claims", report.stdout + report.stderr, re.MULTILINE
)

# The parts of src/parcels.stet are in src/parcels/, and are imported with it.
refused = [
    f"{file}.stet:{line}" for file, line in left_to_claims if {file, os.path.dirname(file)} & imported
]
assert not refused, f"a release would refuse the guards at {', '.join(refused)}"
