#!/usr/bin/env python3
"""Commits transactions that are at the limits on bytes, words added and words removed all at once.

Whatever they're made of, they have to be saved.
"""
import hashlib

from client import Client, new_server, server

MAX_BYTES, MAX_WORDS = 16 << 20, 250_000

# How much the index writes for a word depends on its key. The ligature takes 3 bytes in a document
# and 33 in a key, so the second kind has the longest key that isn't replaced by a hash.
WORD_KINDS = {
    "short": lambda number: f"{number:x}",
    "expanding": lambda number: "\ufdfa" * 3 + f"{number:029x}",
}


def transaction(word, count, id_size, first_word):
    documents, words_each = {}, MAX_WORDS // count
    for i in range(count):
        start, id = first_word + i * words_each, f"{i:0{id_size}}"
        body = " ".join(word(number) for number in range(start, start + words_each))
        padding = MAX_BYTES // count - len(f"{id}body{body}".encode())
        assert padding >= 0
        documents[id] = {"body": body + "." * padding}
    return documents


def at_every_limit(word, count, id_size):
    """The documents also have to be there after a restart."""
    with new_server():
        client = Client()
        for first_word in [0, MAX_WORDS]:
            documents = transaction(word, count, id_size, first_word)
            client.commit(documents)

    with server():
        client, last_id = Client(), max(documents)
        assert client.ask("OPEN") == {"version": 2, "documents": count}
        assert [hit["id"] for hit in client.hits(word(2 * MAX_WORDS - 1))] == [last_id]
        assert client.hits(word(MAX_WORDS - 1)) == []
        assert client.ask(f"GET {last_id}") == documents[last_id]


def replaced_sums():
    """Its 15.5 MiB are within the limit, but the index repeats each sum three times more."""
    client = Client()
    old, new = (
        [hashlib.sha256(f"{name}{i}".encode()).hexdigest() for i in range(250_000)]
        for name in ["old", "new"]
    )
    for sums in [old, new]:
        bodies = [" ".join(sums[i : i + 250]) for i in range(0, 250_000, 250)]
        client.commit({f"d{i}": {"body": body} for i, body in enumerate(bodies)})

    assert client.ask("OPEN") == {"version": 2, "documents": 1_000}
    assert [hit["id"] for hit in client.hits(new[-1])] == ["d999"]
    assert client.hits(old[-1]) == []


for word in WORD_KINDS.values():
    for count, id_size in [(20, 2), (10_000, 690)]:
        at_every_limit(word, count, id_size)

with new_server():
    replaced_sums()
