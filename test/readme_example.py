#!/usr/bin/env python3
"""Runs README.md's sale as it's shown, without waiting for the server to start."""
import json
import os
import pathlib
import subprocess

from built_program import ADMIN, running

readme = (pathlib.Path(__file__).parent.parent / "README.md").read_text()
section = readme.split("## Carrying out a sale\n")[1].split("\n## ")[0]
commands = "\n".join(line[4:] for line in section.splitlines() if line.startswith("    "))

with running():
    replies = subprocess.check_output(
        ["sh", "-e", "-c", commands.replace(":8080", f":{os.environ['PORT']}")],
        env={**os.environ, "ADMIN_TOKEN": ADMIN}, text=True)

assert '"error"' not in replies, replies
offer = json.loads(replies.splitlines()[-1])
assert [(shop["name"], shop["stays_open"]) for shop in offer["shops"]] == [
    ("Market", True), ("Pier", True)]
assert offer["handover"] == {
    "shops_in_need": [],
    "renumbered": [{"id": 1, "name": "Amina", "old_code": 7, "new_code": 1}],
}
