#!/usr/bin/env python3
"""Fills the server's memory while a token holds deleted documents, and then ends the token."""
import time

from client import Client
from shapes import SMALL, bulky
from writer import writing_to_new_server

DOCUMENTS = 1_200


def hay(number):
    return bulky("hay")


def fill_to_the_brim(writer, after_commit=lambda: None):
    """Commits until even a small PUT is refused. Returns how many bulky documents were saved."""
    count = writer.fill(hay, 10, after_commit)
    writer.fill(lambda number: {"body": "." * 10_000}, 1, after_commit)
    writer.fill(lambda number: SMALL, 1, after_commit)
    return count


def check(writer, seconds, end):
    assert writer.put([SMALL])
    writer.load(DOCUMENTS, hay, size=10)

    keeper = Client()
    keeper.ask("OPEN")
    hits = keeper.hits("fox")
    token = keeper.keep(seconds)
    keeper.close()

    reader = Client()

    def renew():
        reader.ask(f"RESUME {token}")
        reader.ask("CLOSE")

    writer.ids.reverse()
    assert writer.delete(1)
    while writer.ids:
        assert writer.delete(10)
        renew()
    assert fill_to_the_brim(writer, renew) < DOCUMENTS / 2, "the token holds the deleted documents"

    assert [it["token"] for it in reader.ask("KEPT")["tokens"]] == [token]
    assert reader.ask(f"RESUME {token}")["total"] == 1
    assert reader.ask("GET d0") == SMALL and reader.ask("PAGE 0 10")["hits"] == hits
    assert reader.refusal("KEEP 60") == "full"
    reader.ask("CLOSE")

    end(reader, token)
    time.sleep(5)
    count = fill_to_the_brim(writer)
    assert count >= 0.9 * DOCUMENTS, f"only {count} of {DOCUMENTS} documents fit again"


with writing_to_new_server("128M") as writer:
    check(writer, 600, lambda reader, token: reader.ask(f"RELEASE {token}"))

with writing_to_new_server("128M") as writer:
    check(writer, 10, lambda reader, token: time.sleep(10))
