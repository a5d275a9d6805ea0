#!/usr/bin/env python3
"""Deletes with little memory, while a view or a token holds the documents.

Each commit copies the parts of the index that it changes, and so takes memory. It may get ERR full,
but readers have to carry on, a token can still be released, and deleting then works again.
"""
from client import Client, Reader, keep_latest_view
from shapes import SMALL, page_or_stub
from writer import writing_to_new_server


def many_under_view():
    with writing_to_new_server("96M") as writer:
        writer.fill()
        reader = Reader()
        writer.shuffle()
        writer.delete(1_000)
        reader.check()


def one_at_a_time_under_view():
    with writing_to_new_server("96M") as writer:
        writer.load(20_000)
        reader, refusals = Reader(), 0
        writer.shuffle()
        while writer.ids and refusals < 100:
            if not writer.delete(1):
                refusals += 1
                reader.check()

        reader.ask("CLOSE")
        assert writer.delete(1)


def stubs_under_token():
    """The documents are tiny, but those that are stored beside them aren't."""
    with writing_to_new_server("96M") as writer:
        writer.fill(page_or_stub)
        for _ in range(len(writer.ids) // 1_000):
            assert writer.delete(100)

        token = keep_latest_view()
        stubs = writer.ids[::20]
        writer.ids.sort(key=set(stubs).__contains__)
        writer.delete(len(stubs))

        operator = Client()
        assert operator.ask("KEPT")["total"] == 1
        operator.ask(f"RESUME {token}")
        assert operator.ask("GET d0") == {"body": "stub"}
        operator.ask(f"RELEASE {token}")


def ever_fewer_under_token():
    with writing_to_new_server("96M") as writer:
        assert writer.put([SMALL])
        writer.load(19_500)
        for _ in range(5):
            assert writer.delete(100)

        # Documents that were put together are in the same parts, so these have to fit.
        token = keep_latest_view()
        for _ in range(20):
            assert writer.delete(100)

        writer.shuffle()
        for size in [1_000, 500, 100, 10, 1]:
            while writer.delete(size):
                assert writer.ids, "the memory never filled"

        operator = Client()
        assert operator.ask("KEPT")["total"] == 1
        operator.ask(f"RESUME {token}")
        assert operator.ask("GET d0") == SMALL
        operator.ask("CLOSE")
        operator.ask(f"RELEASE {token}")
        assert writer.delete(100)


def before_and_after_token_is_old():
    with writing_to_new_server("96M") as writer:
        writer.load(22_700)
        token = keep_latest_view()
        writer.shuffle()
        assert writer.delete(100), "the token isn't old yet"
        assert not writer.delete(100)

        writer.client.ask(f"RELEASE {token}")
        assert writer.delete(100)


many_under_view()
one_at_a_time_under_view()
stubs_under_token()
ever_fewer_under_token()
before_and_after_token_is_old()
