#!/usr/bin/env python3
"""Deletes documents from a server that has room and no view, and then puts another."""
from library import library

with library("256M") as books:
    books.fill(count=50_000)
    books.shuffle()
    books.delete(2_000)
    assert books.takes_small_put()

    books.shuffle()
    for _ in range(20):
        assert books.delete(100)
    assert books.takes_small_put()
