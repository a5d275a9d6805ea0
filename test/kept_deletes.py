#!/usr/bin/env python3
"""Deletes scattered documents from a nearly full server while a token holds them.

Each commit copies the parts of the index that it changes, and so takes memory. There still has to
be enough left to list the token, resume it and release it.
"""
from client import Client, Refused, server
from library import rng, wordy

SMALL = {"body": "small fox"}


def try_commit(writer, documents):
    try:
        return writer.commit(documents)
    except Refused as refused:
        assert refused.args == ("full",)
        writer.refusal("ABORT")


with server(STET_MEMORY="96M"):
    writer, ids = Client(), []
    writer.commit({"small": SMALL})
    for _ in range(195):
        writer.commit(added := {f"d{len(ids) + i}": wordy() for i in range(100)})
        ids += added
    for _ in range(5):
        writer.commit({ids.pop(): None for _ in range(100)})

    writer.ask("OPEN")
    token = writer.ask("KEEP 600")["token"]
    writer.ask("CLOSE")

    # Documents that were put together are in the same parts, so these have to fit.
    for _ in range(20):
        writer.commit({ids.pop(): None for _ in range(100)})

    rng.shuffle(ids)
    for size in [1_000, 500, 100, 10, 1]:
        while try_commit(writer, dict.fromkeys(ids[-size:])):
            del ids[-size:]
            assert ids, "the memory never filled"

    operator = Client()
    assert operator.ask("KEPT")["total"] == 1
    operator.ask(f"RESUME {token}")
    assert operator.ask("GET small") == SMALL
    operator.ask("CLOSE")
    operator.ask(f"RELEASE {token}")
    writer.commit(dict.fromkeys(ids[-100:]))
