#!/usr/bin/env python3
"""Draws commits of every kind and size, from several writers at once, with memory short.

Whatever the documents are like, and whoever holds a view of them:
- each commit gets OK or ERR full, and is saved just if it got OK
- every connection goes on, and a reader gets the same page
- once the views have ended, a server that had room to spare takes a PUT

For a longer run, give it some seeds.
"""
import sys
from concurrent.futures import ThreadPoolExecutor

from client import Client, Reader, keep_latest_view
from shapes import SHAPES, rng
from writer import writing_to_new_server


def number_of(id):
    return int(id[1:])


def draw_commit(make, ids):
    """Takes its documents out of `ids`, so that writers at work together don't share any."""
    size = int(3_000 ** rng.random())
    start = rng.randrange(max(len(ids) - size, 0) + 1)
    chosen = rng.choice([
        ids[start : start + size],
        ids[::20][:size],
        rng.sample(ids, min(size, len(ids))),
    ])
    is_replacing, documents, weight = rng.random() < 0.3, {}, 0
    for id in chosen:  # It stops short of a transaction's limits on words and bytes.
        fields = make(number_of(id))
        weight += max(fields["body"].count(" ") + 1, len(fields["body"]) // 50)
        if weight > 240_000:
            break
        documents[id] = fields if is_replacing else None
    ids[:] = [id for id in ids if id not in documents]
    return documents


def check(shape, holder, spare):
    print(f"{shape}, held by {holder}, with {spare:.0%} to spare", file=sys.stderr)
    make, size, id_size = SHAPES[shape]
    with writing_to_new_server("48M", id_size) as writer, ThreadPoolExecutor(3) as pool:
        assert writer.put([{"body": "needle"}])
        writer.fill(make, size=size)
        for _ in range(int(spare * len(writer.ids)) // size):
            assert writer.delete(size)
        assert not spare or writer.takes_small_put()

        idle, clients = Client(), [Client() for _ in range(3)]
        reader = Reader("needle") if holder == "view" else None
        token = keep_latest_view() if holder == "token" else None
        for _ in range(15):
            commits = [draw_commit(make, writer.ids) for _ in range(rng.choice([1, 1, 3]))]
            for documents, is_saved in zip(commits, pool.map(Client.try_commit, clients, commits)):
                writer.version += is_saved
                writer.ids += [id for id, fields in documents.items() if fields or not is_saved]
            writer.ids.sort(key=number_of)
            assert idle.ask("KEPT")["total"] == (holder == "token")
            if reader:
                reader.check()

        if token:
            idle.ask(f"RELEASE {token}")
        if reader:
            reader.ask("CLOSE")
        writer.check(idle)
        assert not spare or writer.takes_small_put(), "writers are locked out"


for seed in sys.argv[1:] or ["0"]:
    rng.seed(seed)
    for shape in SHAPES:
        holder = rng.choice(["nobody", "view", "token"])
        check(shape, holder, spare=rng.choice([0.1, 0.3] if holder == "token" else [0, 0.1, 0.3]))
