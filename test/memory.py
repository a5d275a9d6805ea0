#!/usr/bin/env python3
"""Sends each kind of request, at several sizes, to a server whose memory is nearly full.

A request gets the answer that it would with room to spare, or else ERR full. Either way the session
keeps its view, and a refused commit saves nothing.
"""
import itertools
import shutil
import string

from client import Client, Refused, put, server

WORDS = ["".join(word) for word in itertools.product(string.ascii_lowercase, repeat=4)]

# The smallest of each kind has to work however full the memory is.
DOCUMENTS = {
    "small": {"body": "small fox"},
    "medium": {"body": "medium " + " ".join(WORDS[:20_000])},
    "long": {"body": "long " + " ".join(WORDS[:150_000])},
    "dense": {"body": "dense " + "a " * 249_000},
    "sparse": {"body": "sparse" + "." * 1_000_000},
    "wide": {"title": "wide", **{word: "" for word in WORDS[:90_000]}},
}


def fill_with_documents():
    writer = Client()
    for count in itertools.count():
        yield writer.commit({f"d{count}-{i}": {"body": "." * 50_000} for i in range(10)})


def fill_with_puts():
    while True:
        writer = Client()
        writer.ask("BEGIN")
        writer.ask(put("pending", DOCUMENTS["medium"]))
        yield writer


def fill_with_deletes():
    while True:
        writer = Client()
        writer.ask("BEGIN")
        for i in range(10_000):
            writer.ask(f"DELETE {i:01024}")
        yield writer


def run_out(filler):
    """Returns what the filler made before it was refused, which has to be kept."""
    kept = []
    try:
        for made in itertools.islice(filler(), 1_000):
            kept.append(made)
        raise AssertionError("the memory never filled")
    except Refused as refused:
        assert refused.args == ("full",)
    return kept


def or_full(action):
    try:
        return action()
    except Refused as refused:
        assert refused.args == ("full",)
        return "full"


def check(filler):
    client = Client()
    for id, fields in DOCUMENTS.items():
        client.commit({id: fields})
    client.ask("OPEN")
    hits = {query: client.hits(query) for query in [*DOCUMENTS, '"a a a"']}
    html_hits = {query: client.hits(query, html=True) for query in hits}
    kept = run_out(filler)

    for query, expected in hits.items():
        assert or_full(lambda: client.hits(query)) in (expected, "full")
        assert or_full(lambda: client.hits(query, html=True)) in (html_hits[query], "full")

    for id, fields in DOCUMENTS.items():
        assert or_full(lambda: client.ask(f"GET {id}")) in (fields, "full")

        client.ask("BEGIN")
        assert client.refusal(put("copy", fields)) in (None, "full")
        client.ask("ABORT")

        is_deleted = or_full(lambda: client.commit({id: None})) != "full"
        assert is_deleted or id != "small"
        other = Client()
        other.ask("OPEN")
        assert (other.refusal(f"GET {id}") == "not_found") == is_deleted

        assert client.hits("small") == hits["small"]
        assert client.hits("small", html=True) == html_hits["small"]
        assert client.ask("GET small") == DOCUMENTS["small"]


for filler in [fill_with_documents, fill_with_puts, fill_with_deletes]:
    with server(STET_MEMORY="192M"):
        check(filler)
    shutil.rmtree("data")
