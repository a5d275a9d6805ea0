#!/usr/bin/env python3
"""Empties full servers of documents of each shape, with smaller commits whenever one is refused."""
from library import SHAPES, library

for shape, (make, size, id_size) in SHAPES.items():
    with library("32M", id_size) as books:
        books.fill(make, size=size)
        books.shuffle()
        count, refusals = size, 0
        while books.ids:
            if books.delete(count):
                refusals = 0
                continue

            # One document may be far heavier than the rest, and have to wait for them.
            count, refusals = max(count // 2, 1), refusals + 1
            assert refusals < 20, f"{len(books.ids)} {shape} can't be deleted"
            books.shuffle()

        assert books.takes_small_put()
