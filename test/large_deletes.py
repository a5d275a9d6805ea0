#!/usr/bin/env python3
"""Deletes many scattered documents at once from a full server, while others are connected."""
from client import Client, Reader, keep_latest_view
from shapes import page_or_stub
from writer import writing_to_new_server


def with_idle_connection():
    with writing_to_new_server("96M") as writer:
        writer.fill()
        idle = Client()
        writer.shuffle()
        writer.delete(1_000)
        writer.check(idle)
        writer.check()

        while writer.ids:
            assert writer.delete(100), f"{len(writer.ids)} documents are left"
        assert writer.takes_small_put()


def with_reader():
    with writing_to_new_server("96M") as writer:
        writer.fill()
        reader = Reader()
        writer.shuffle()
        writer.delete(1_000)
        reader.check()


def stubs_under_token():
    """The documents are tiny, but those that are stored beside them aren't."""
    with writing_to_new_server("96M") as writer:
        writer.fill(page_or_stub)
        for _ in range(len(writer.ids) // 1_000):
            assert writer.delete(100)

        token = keep_latest_view()
        stubs = writer.ids[::20]
        writer.ids.sort(key=set(stubs).__contains__)
        writer.delete(len(stubs))

        operator = Client()
        assert operator.ask("KEPT")["total"] == 1
        operator.ask(f"RESUME {token}")
        assert operator.ask("GET d0") == {"body": "stub"}
        operator.ask(f"RELEASE {token}")


with_reader()
stubs_under_token()
with_idle_connection()
