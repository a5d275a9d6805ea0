#!/usr/bin/env python3
"""Fills the server's memory while a token holds deleted documents, and then ends the token."""
import itertools
import shutil
import time

from client import Client, Refused, server

SMALL = {"body": "small fox"}
BATCHES = 120


def batch(name):
    return {f"{name}-{i}": {"body": "hay" + "." * 50_000} for i in range(10)}


def fill(writer, prefix, after_commit=lambda: None):
    """Commits until even a small PUT is refused. Returns how many batches were saved."""

    def count_until_full(documents_for):
        for count in itertools.count():
            try:
                writer.commit(documents_for(f"{prefix}{count}"))
            except Refused as refused:
                assert refused.args == ("full",)
                writer.refusal("ABORT")
                return count
            after_commit()

    batches = count_until_full(batch)
    count_until_full(lambda id: {f"{id}-medium": {"body": "." * 10_000}})
    count_until_full(lambda id: {f"{id}-small": SMALL})
    return batches


def check(seconds, end):
    writer, keeper = Client(), Client()
    writer.commit({"small": SMALL})
    for i in range(BATCHES):
        writer.commit(batch(f"old{i}"))

    keeper.ask("OPEN")
    hits = keeper.hits("fox")
    token = keeper.ask(f"KEEP {seconds}")["token"]
    keeper.close()

    reader = Client()

    def renew():
        reader.ask(f"RESUME {token}")
        reader.ask("CLOSE")

    writer.commit({"small": None})
    for i in range(BATCHES):
        writer.commit(dict.fromkeys(batch(f"old{i}")))
        renew()
    assert fill(writer, "new", renew) < BATCHES / 2, "the token holds the deleted documents"

    assert [it["token"] for it in reader.ask("KEPT")["tokens"]] == [token]
    assert reader.ask(f"RESUME {token}")["total"] == 1
    assert reader.ask("GET small") == SMALL and reader.ask("PAGE 0 10")["hits"] == hits
    assert reader.refusal("KEEP 60") == "full"
    reader.ask("CLOSE")

    end(reader, token)
    time.sleep(5)
    count = fill(writer, "later")
    assert count >= 0.9 * BATCHES, f"only {count} of {BATCHES} batches fit again"


with server(STET_MEMORY="128M"):
    check(600, lambda reader, token: reader.ask(f"RELEASE {token}"))

shutil.rmtree("data")
with server(STET_MEMORY="128M"):
    check(10, lambda reader, token: time.sleep(10))
