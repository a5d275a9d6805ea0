#!/usr/bin/env python3
"""Empties full servers that have no old view."""
from client import Client
from shapes import SHAPES
from writer import writing_to_new_server


def in_commits_that_fit(shape):
    """It makes smaller commits whenever one is refused."""
    make, size, id_size = SHAPES[shape]
    with writing_to_new_server("32M", id_size) as writer:
        writer.fill(make, size=size)
        writer.shuffle()
        count, refusals = size, 0
        while writer.ids:
            if writer.delete(count):
                refusals = 0
                continue

            # One document may be far heavier than the rest, and have to wait for them.
            count, refusals = max(count // 2, 1), refusals + 1
            assert refusals < 20, f"{len(writer.ids)} {shape} can't be deleted"
            writer.shuffle()

        assert writer.takes_small_put()


def in_hundreds():
    """It first tries a commit that may be too large, which mustn't end an idle connection."""
    with writing_to_new_server("96M") as writer:
        writer.fill()
        idle = Client()
        writer.shuffle()
        writer.delete(1_000)
        writer.check(idle)
        writer.check()

        while writer.ids:
            assert writer.delete(100), f"{len(writer.ids)} documents are left"
        assert writer.takes_small_put()


for shape in SHAPES:
    in_commits_that_fit(shape)
in_hundreds()
