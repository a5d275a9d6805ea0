#!/usr/bin/env python3
"""Pages by tokens on new connections while a writer works, and keeps as many tokens as it may."""
import random
from concurrent.futures import ThreadPoolExecutor

from client import Client, new_server

DOCUMENTS = 2_000


def documents(rng, ids):
    return {f"d{i}": {"body": "snow " * rng.randint(1, 9) + "x " * rng.randint(0, 30)} for i in ids}


def read_five_pages():
    first = Client()
    first.ask("OPEN")
    first.ask("SEARCH snow")
    expected = first.ask("PAGE 0 50")["hits"]
    token = first.keep()
    first.close()

    hits = []
    for offset in range(0, 50, 10):
        client = Client()
        assert client.ask(f"RESUME {token}")["total"] == DOCUMENTS
        hits += client.ask(f"PAGE {offset} 10")["hits"]
        client.close()
    assert hits == expected


def pooled_readers():
    rng, writer = random.Random(0), Client()
    writer.commit(documents(rng, range(DOCUMENTS)))
    with ThreadPoolExecutor(4) as pool:
        readers = [pool.submit(read_five_pages) for _ in range(200)]
        while not all(reader.done() for reader in readers):
            writer.commit(documents(rng, rng.sample(range(DOCUMENTS), 100)))
        for reader in readers:
            reader.result()

    assert len({it["version"] for it in writer.ask("KEPT")["tokens"]}) > 1


def most_tokens():
    client = Client()
    client.ask("OPEN")
    tokens = [client.keep(86_400) for _ in range(10_000)]
    assert len(set(tokens)) == 10_000
    assert client.refusal("KEEP 86400") == "full"

    listing = client.ask("KEPT")
    assert listing["total"] == 10_000
    assert [it["token"] for it in listing["tokens"]] == tokens[:100]
    client.ask(f"RESUME {tokens[0]}")

    client.ask(f"RELEASE {tokens[5_000]}")
    client.keep(86_400)
    assert client.refusal("KEEP 86400") == "full"


def longest_lines():
    client = Client()
    for command, refusal in [("KEEP", "bad_keep"), ("RELEASE", None), ("RESUME", "gone")]:
        client.ask("OPEN")
        assert client.refusal(f"{command} ".ljust(1 << 20, "9")) == refusal
    assert client.refusal("GET a") == "no_view"


for scenario in [pooled_readers, most_tokens, longest_lines]:
    with new_server():
        scenario()
