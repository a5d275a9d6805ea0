#!/usr/bin/env python3
"""Deletes many scattered documents at once from a full server, while others are connected."""
from client import Client
from library import Reader, keep, library


def with_idle_connection():
    with library("96M") as books:
        books.fill()
        idle = Client()
        books.shuffle()
        books.delete(1_000)
        books.check(idle)
        books.check()

        while books.ids:
            assert books.delete(100), f"{len(books.ids)} documents are left"
        assert books.takes_small_put()


def with_reader():
    with library("96M") as books:
        books.fill()
        reader = Reader()
        books.shuffle()
        books.delete(1_000)
        reader.check()


def stubs_under_token():
    """The documents are tiny, but those that are stored beside them aren't."""
    with library("96M") as books:
        books.fill(lambda number: {"body": "page" + "." * 700 if number % 20 else "stub"})
        for _ in range(len(books.ids) // 1_000):
            assert books.delete(100)

        token = keep()
        stubs = books.ids[::20]
        books.ids.sort(key=set(stubs).__contains__)
        books.delete(len(stubs))

        operator = Client()
        assert operator.ask("KEPT")["total"] == 1
        operator.ask(f"RESUME {token}")
        assert operator.ask("GET d0") == {"body": "stub"}
        operator.ask(f"RELEASE {token}")


with_reader()
stubs_under_token()
with_idle_connection()
