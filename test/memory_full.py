#!/usr/bin/env python3
"""Sends each kind of request, at several sizes, to a server whose memory is nearly full.

A request gets the answer that it would with room to spare, or else ERR full. Either way the session
keeps its view, and a refused commit saves nothing.
"""
import itertools
import string

from client import Client, Refused, new_server, put, until_full
from shapes import SMALL, bulky
from writer import Writer

WORDS = ["".join(word) for word in itertools.product(string.ascii_lowercase, repeat=4)]

# The smallest of each kind has to work however full the memory is.
DOCUMENTS = {
    "small": SMALL,
    "medium": {"body": "medium " + " ".join(WORDS[:20_000])},
    "long": {"body": "long " + " ".join(WORDS[:150_000])},
    "dense": {"body": "dense " + "a " * 249_000},
    "sparse": {"body": "sparse" + "." * 1_000_000},
    "wide": {"title": "wide", **{word: "" for word in WORDS[:90_000]}},
}


def or_full(action):
    try:
        return action()
    except Refused as refused:
        assert refused.args == ("full",)
        return "full"


def fill_with_documents():
    Writer().fill(lambda number: bulky(""), size=10)


def fill_with_transactions(edits):
    """Returns their connections, which hold the memory for as long as they're kept."""
    clients = []

    def begin_another():
        clients.append(Client())
        return or_full(lambda: [clients[-1].ask(line) for line in ["BEGIN", *edits]]) != "full"

    until_full(begin_another)
    return clients


def fill_with_puts():
    return fill_with_transactions([put("pending", DOCUMENTS["medium"])])


def fill_with_deletes():
    return fill_with_transactions([f"DELETE {i:01024}" for i in range(10_000)])


def every_request(filler):
    client = Client()
    for id, fields in DOCUMENTS.items():
        client.commit({id: fields})
    client.ask("OPEN")
    hits = {query: client.hits(query) for query in [*DOCUMENTS, '"a a a"']}
    html_hits = {query: client.hits(query, html=True) for query in hits}
    kept = filler()

    for query, expected in hits.items():
        assert or_full(lambda: client.hits(query)) in (expected, "full")
        assert or_full(lambda: client.hits(query, html=True)) in (html_hits[query], "full")

    for id, fields in DOCUMENTS.items():
        assert or_full(lambda: client.ask(f"GET {id}")) in (fields, "full")

        client.ask("BEGIN")
        assert client.refusal(put("copy", fields)) in (None, "full")
        client.ask("ABORT")

        is_deleted = or_full(lambda: client.commit({id: None})) != "full"
        assert is_deleted or id != "small"
        other = Client()
        other.ask("OPEN")
        assert (other.refusal(f"GET {id}") == "not_found") == is_deleted

        assert client.hits("small") == hits["small"]
        assert client.hits("small", html=True) == html_hits["small"]
        assert client.ask("GET small") == DOCUMENTS["small"]


def reading_and_deleting():
    reader, writer = Client(), Writer()
    assert writer.put([{"body": "needle"}])
    reader.ask("OPEN")
    expected = reader.hits("needle")

    count = writer.fill(lambda number: bulky("needle"), size=10)

    # Reading and deleting still work, and deleting makes room.
    assert reader.hits("needle") == expected
    other = Client()
    assert other.ask("OPEN")["documents"] == len(other.hits("needle")) == 1 + count
    other.ask("CLOSE")
    for _ in range(count // 10):
        assert writer.delete(10)
    assert other.commit({"last": bulky("needle")})["documents"] == 2


def search_that_does_not_fit():
    reader, writer = Client(), Writer()
    assert writer.put([{"body": "needle"}])
    writer.load(100_000, lambda number: {"body": "hay"}, size=10_000)
    writer.fill(lambda number: bulky(""), size=10)

    reader.ask("OPEN")
    expected = reader.hits("needle")
    assert reader.refusal("SEARCH hay") == "full"
    assert reader.hits("needle") == expected


for filler in [fill_with_documents, fill_with_puts, fill_with_deletes]:
    with new_server(STET_MEMORY="192M"):
        every_request(filler)

for scenario in [reading_and_deleting, search_that_does_not_fit]:
    with new_server(STET_MEMORY="128M"):
        scenario()
