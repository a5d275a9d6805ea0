#!/usr/bin/env python3
"""Readers page through 5,000 documents while writers rewrite them, and then the server is killed."""
import random
from concurrent.futures import ThreadPoolExecutor

from client import Client, server

DOCUMENTS, BATCH = 5_000, 250
VOCABULARY = ["the", "Straße", "🦊fox", "naïve", "東"] + [f"w{i}" for i in range(5_000)]
QUERIES = {
    "the": {"the"},
    '+fox "the strasse" -w7': {"🦊fox", "the", "Straße"},
    "NAÏVE 東 w900": {"naïve", "東", "w900"},
}


def text(rng, length):
    return " ".join(VOCABULARY[int(len(VOCABULARY) ** rng.random()) - 1] for _ in range(length))


def batch(rng, first):
    return {
        f"d{i}": {"title": text(rng, 5), "body": text(rng, 60)} for i in range(first, first + BATCH)
    }


def write(seed):
    rng, writer = random.Random(seed), Client()
    for first in range(0, DOCUMENTS, BATCH):
        writer.commit({**batch(rng, first), f"d{first + seed}": None})


def read_until(writers, reader, query, expected):
    while True:
        is_last = all(writer.done() for writer in writers)
        assert reader.hits(query, page_size=37) == expected, f"the hits for {query} changed"
        if is_last:
            return


def check_highlights(hits, documents, words):
    for hit in hits:
        excerpt = hit["excerpt"]
        original = documents[hit["id"]][excerpt["field"]]
        assert excerpt["text"] == original[excerpt["start"] : excerpt["end"]]
        marked = {original[span["start"] : span["end"]] for span in excerpt["highlights"]}
        assert marked and marked <= {word.lstrip("🦊") for word in words}, marked


with server():
    rng, documents, loader = random.Random(0), {}, Client()
    for first in range(0, DOCUMENTS, BATCH):
        added = batch(rng, first)
        loader.commit(added)
        documents.update(added)

    readers = {query: Client() for query in QUERIES}
    expected = {}
    for query, reader in readers.items():
        reader.ask("OPEN")
        expected[query] = reader.hits(query)
        check_highlights(expected[query], documents, QUERIES[query])

    with_the = [id for id, fields in documents.items() if "the" in " ".join(fields.values()).split()]
    assert sorted(hit["id"] for hit in expected["the"]) == sorted(with_the)

    with ThreadPoolExecutor(5) as pool:
        writers = [pool.submit(write, seed) for seed in (1, 2)]
        reads = [pool.submit(read_until, writers, readers[q], q, expected[q]) for q in QUERIES]
        for task in writers + reads:
            task.result()

    last_view = loader.ask("OPEN")
    last_hits = loader.hits("the")
    assert last_view["version"] == 3 * DOCUMENTS // BATCH and last_hits != expected["the"]

with server() as process:
    reader = Client()
    assert reader.ask("OPEN") == last_view and reader.hits("the") == last_hits

    process.terminate()
    assert process.wait(timeout=20) == 0
