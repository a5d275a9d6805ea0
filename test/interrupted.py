#!/usr/bin/env python3
"""Runs a search into the 30 s limit, while another client goes on reading and writing."""
import time
from concurrent.futures import ThreadPoolExecutor

from client import Client, put, server

# Every place in these documents begins a match of all 64 words, so the search would take minutes.
DOCUMENTS, BODY = 100, "a " * 250_000
SLOW_SEARCH = 'SEARCH "' + "a " * 64 + '"'

with server(), ThreadPoolExecutor(1) as pool:
    reader, other = Client(), Client()
    other.commit({"fox": {"body": "red fox"}})
    for i in range(DOCUMENTS):
        other.commit({f"d{i}": {"body": BODY}})

    reader.ask("OPEN")
    before = reader.hits("fox")
    reader.ask("BEGIN")
    reader.ask(put("lost", {"body": "fox"}))

    started = time.monotonic()
    slow = pool.submit(reader.refusal, SLOW_SEARCH)
    time.sleep(1)
    other.commit({"fox": None, "cub": {"body": "fox cub"}})
    other.ask("OPEN")
    assert [hit["id"] for hit in other.hits("fox")] == ["cub"]
    assert not slow.done(), "the other client had to wait for the slow search"

    assert slow.result() == "interrupted"
    assert time.monotonic() - started >= 30

    # Its search has ended and its transaction is spoiled, but its view is as it was.
    assert reader.refusal("PAGE 0 10") == "no_search"
    assert reader.refusal("COMMIT") == "spoiled"
    assert reader.hits("fox") == before
    reader.ask("OPEN")
    assert [hit["id"] for hit in reader.hits("fox")] == ["cub"]
