#!/usr/bin/env python3
"""Deletes scattered documents from a nearly full server while a token holds them.

Each commit copies the parts of the index that it changes, and so takes memory. There still has to
be enough left to list the token, resume it and release it.
"""
from client import Client, keep_latest_view
from shapes import SMALL
from writer import writing_to_new_server

with writing_to_new_server("96M") as writer:
    assert writer.put([SMALL])
    writer.load(19_500)
    for _ in range(5):
        assert writer.delete(100)

    # Documents that were put together are in the same parts, so these have to fit.
    token = keep_latest_view()
    for _ in range(20):
        assert writer.delete(100)

    writer.shuffle()
    for size in [1_000, 500, 100, 10, 1]:
        while writer.delete(size):
            assert writer.ids, "the memory never filled"

    operator = Client()
    assert operator.ask("KEPT")["total"] == 1
    operator.ask(f"RESUME {token}")
    assert operator.ask("GET d0") == SMALL
    operator.ask("CLOSE")
    operator.ask(f"RELEASE {token}")
    assert writer.delete(100)
