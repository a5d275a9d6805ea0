#!/usr/bin/env python3
"""Empties full servers of documents of each shape, with smaller commits whenever one is refused."""
from shapes import SHAPES
from writer import writing_to_new_server

for shape, (make, size, id_size) in SHAPES.items():
    with writing_to_new_server("32M", id_size) as writer:
        writer.fill(make, size=size)
        writer.shuffle()
        count, refusals = size, 0
        while writer.ids:
            if writer.delete(count):
                refusals = 0
                continue

            # One document may be far heavier than the rest, and have to wait for them.
            count, refusals = max(count // 2, 1), refusals + 1
            assert refusals < 20, f"{len(writer.ids)} {shape} can't be deleted"
            writer.shuffle()

        assert writer.takes_small_put()
