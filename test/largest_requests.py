#!/usr/bin/env python3
"""Sends the largest requests that the limits allow."""
import itertools
import string

from client import Client, new_server, put

MAX_LINE = 1 << 20
letters = itertools.product(string.ascii_lowercase, repeat=4)
WORDS = ["".join(word) for word in itertools.islice(letters, 250_000)]


def largest_transactions():
    client = Client()
    halves = {"a": {"body": " ".join(WORDS[:125_000])}, "b": {"body": " ".join(WORDS[125_000:])}}
    for _ in range(2):
        assert client.commit(halves)["documents"] == 2

    many = {f"d{i}": {"body": " ".join(WORDS[i : i + 25])} for i in range(10_000)}
    assert client.commit(many)["documents"] == 10_002

    # This would remove one document more than a commit may, so it removes none.
    for request in ["BEGIN", "DELETE a", "DELETE b", "DELETE d0"]:
        client.ask(request)
    assert client.refusal("COMMIT") == "too_large"
    assert client.ask("OPEN") == {"version": 3, "documents": 10_002}
    assert [hit["id"] for hit in client.hits('"' + " ".join(WORDS[:64]) + '"')] == ["a"]
    assert len(client.hits(" ".join(WORDS[100:10_000:156]))) == 64 * 25 + 1


def longest_lines():
    client = Client()
    room = MAX_LINE - len(put("long00", {"body": " needle"}))
    fillers = ["x", ".", "\u0301\u0316", "\ufdfa"]
    documents = {}
    for i in range(16):
        filler = fillers[i % len(fillers)]
        documents[f"long{i:02}"] = {"body": filler * (room // len(filler.encode())) + " needle"}
    client.commit(documents)
    client.commit({"wide": {word: "needle" for word in WORDS[:60_000]}})

    client.ask("OPEN")
    assert len(client.hits("needle")) == 17
    assert [hit["excerpt"]["html"] for hit in client.hits("needle", html=True)].count(
        "… <mark>needle</mark>"
    ) == 16
    assert client.ask("GET long00") == documents["long00"]
    assert client.refusal(put("long000", documents["long00"])) == "line_too_long"


def longest_phrase():
    client = Client()
    client.commit({"a": {"body": "a " * 250_000}})
    client.ask("OPEN")
    assert [hit["id"] for hit in client.hits('"' + "a " * 64 + '"')] == ["a"]


def largest_page():
    """A matched word is shown whole, and soft hyphens let a short query match one of 1 MiB."""
    client = Client()
    word = "a" + "\u00ad" * ((MAX_LINE - len(put("d00", {"body": "a"}))) // 2)
    for i in range(100):
        client.commit({f"d{i:02}": {"body": word}})

    client.ask("OPEN")
    plain, with_html = client.hits("a"), client.hits("a", html=True)
    assert all(hit["excerpt"].pop("html") == f"<mark>{word}</mark>" for hit in with_html)
    assert len(plain) == 100 and with_html == plain


with new_server():
    largest_transactions()
    longest_lines()

with new_server():
    largest_page()

with new_server(STET_MEMORY="128M"):
    longest_phrase()
