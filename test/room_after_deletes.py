#!/usr/bin/env python3
"""Deletes documents from a server that has room and no view, and then puts another."""
from writer import writing_to_new_server

with writing_to_new_server("256M") as writer:
    writer.load(50_000)
    writer.shuffle()
    writer.delete(2_000)
    assert writer.takes_small_put()

    writer.shuffle()
    for _ in range(20):
        assert writer.delete(100)
    assert writer.takes_small_put()
