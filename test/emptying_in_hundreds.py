#!/usr/bin/env python3
"""Empties a full server in commits of 100 scattered DELETEs, none of which may be refused.

It first tries a commit that may be too large, which mustn't end an idle connection.
"""
from client import Client
from writer import writing_to_new_server

with writing_to_new_server("96M") as writer:
    writer.fill()
    idle = Client()
    writer.shuffle()
    writer.delete(1_000)
    writer.check(idle)
    writer.check()

    while writer.ids:
        assert writer.delete(100), f"{len(writer.ids)} documents are left"
    assert writer.takes_small_put()
