#!/usr/bin/env python3
"""Upgrades as many documents as README.md gives figures for, and kills the server partway.

Run it after `stet build`. It builds the old server from git, and takes about ten minutes.
"""
import os
import pathlib
import random
import subprocess
import sys
import tempfile

ROOT = pathlib.Path(__file__).resolve().parent.parent
OLD_COMMIT = "1a98481"

os.environ.setdefault("PORT", "7700")
sys.path.insert(0, str(ROOT / "test"))
from client import Client, server
from upgrade import QUERIES, SPELLINGS, answers_of_new_server, finishes_as, kill_partway

rng = random.Random(0)


def document():
    words = [f"word{int(50_000 ** rng.random())}" for _ in range(148)]
    return {"body": " ".join(words + rng.choices(SPELLINGS, k=2))}


COMMITS = [{f"d{first + i}": document() for i in range(1_000)} for first in range(0, 101_000, 1_000)]
COMMITS.append({f"d{i}": document() for i in range(1, 101_000, 101)})
COMMITS.append({f"d{i}": None for i in range(0, 101_000, 101)})

with tempfile.TemporaryDirectory() as folder:
    os.chdir(folder)
    old_source = subprocess.check_output(["git", "-C", ROOT, "archive", OLD_COMMIT])
    subprocess.run(["tar", "-x"], input=old_source, check=True)
    subprocess.run(["stet", "build"], check=True)

    os.environ["PROGRAM"] = "tmp/main"
    with server():
        writer = Client()
        for commit in COMMITS:
            writer.commit(commit)
    os.rename("data", "old-data")

    os.environ["PROGRAM"] = str(ROOT / "tmp" / "main")
    expected = answers_of_new_server(COMMITS, QUERIES)
    os.rename("data", "new-data")

    os.rename("old-data", "data")
    kill_partway()
    finishes_as(expected, COMMITS, QUERIES)
    print(f"passed, with {expected[0]}")
