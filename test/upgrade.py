#!/usr/bin/env python3
"""Starts the server on data that was indexed by older word rules.

Each archive in old/ is the data folder that the build of commit 1a98481 left after the commits that
have its name here.
"""
import pathlib
import tarfile
import time

from client import Client, launched, new_server, remove_data, server

INDEXING = "indexing the documents again"

THREE = [{"r": {"body": "hy\u00adphen"}, "q": {"body": "hyphen"}, "p": {"body": "hy\u00adphen"}}]

SPELLINGS = ["hy\u00adphen", "hyphen", "CO₂ co", "\u2fa6魚", "葛\U000e0100飾", "İstanbul ıi", "..."]
QUERIES = ["hyphen", "phen", "co2 -hyphen", "co", "金魚", "葛飾", "istanbul +ii", '"hyphen co2"']


def documents(numbers, stride):
    """Few of them differ, so many tie. Some have a word that takes long to normalize."""
    return {
        f"d{i}": {
            "title": SPELLINGS[i * stride % 7] + " " + SPELLINGS[i // 7 % 3],
            "body": "\ufdfa" * 100_000 if i % 21 == 20 else "",
        }
        for i in numbers
    }


MANY = [
    documents(range(500, 0, -1), 1),
    documents(range(501, 800), 1),
    documents(range(0, 800, 5), 3),
    {f"d{i}": None for i in range(0, 800, 11)},
]


# The radicals made no words then. Now each of these has more than a transaction may add.
DENSE = [{f"d{i}": {"body": "\u2fa6" * 349_000}} for i in range(6)]


def unpack(name):
    remove_data()
    with tarfile.open(pathlib.Path(__file__).parent / "old" / f"{name}.tar.xz") as archive:
        archive.extractall()


def answers(commits, queries):
    client = Client()
    opened = client.ask("OPEN")
    ids = {id: None for commit in commits for id in commit}
    found = [client.refusal(f"GET {id}") or client.ask(f"GET {id}") for id in ids]
    return opened, found, [client.hits(query) for query in queries]


def answers_of_new_server(commits, queries):
    with new_server() as process:
        writer = Client()
        for commit in commits:
            writer.commit(commit)
        assert INDEXING not in process.log()
        return answers(commits, queries)


def size_of_data():
    return sum(file.stat().st_size for file in pathlib.Path("data").iterdir())


def wait_until(condition, process):
    while not condition():
        assert process.poll() is None, process.log()
        time.sleep(0.005)


def kill_partway():
    """Kills the server once it has saved some of its work."""
    with launched() as process:
        wait_until(lambda: INDEXING in process.log(), process)
        before = size_of_data()
        wait_until(lambda: size_of_data() > before + 1_000_000, process)
    assert process.stdout.read() == b"", "it was already listening"


def finishes_as(expected, commits, queries):
    """The next start finishes the job, and the one after that has nothing to do."""
    for is_stale in [True, False]:
        with server() as process:
            assert (INDEXING in process.log()) == is_stale
            assert answers(commits, queries) == expected


def three_documents():
    unpack("three")
    with server() as process:
        client = Client()
        assert client.ask("OPEN") == {"version": 1, "documents": 3}
        assert [
            (hit["id"], round(hit["score"], 4), hit["excerpt"]["highlights"])
            for hit in client.hits("hyphen")
        ] == [(id, 0.1335, [{"start": 0, "end": end}]) for id, end in [("r", 7), ("q", 6), ("p", 7)]]
        assert client.hits("phen") == []
        assert INDEXING in process.log()

        client.commit({"r": None, "q": None, "p": None})
        assert client.ask("OPEN") == {"version": 2, "documents": 0}
        assert client.hits("hyphen") == client.hits("phen") == []


def killed_partway():
    expected = answers_of_new_server(MANY, QUERIES)
    unpack("many")
    kill_partway()
    finishes_as(expected, MANY, QUERIES)


def short_of_memory():
    unpack("dense")
    with launched(STET_MEMORY="32M") as process:
        assert process.wait(timeout=60) == 1 and process.stdout.read() == b""
        assert "can't finish indexing" in process.log() and "memory is full" in process.log()

    with server():
        opened, found, [hits] = answers(DENSE, ["金"])
        assert opened == {"version": 6, "documents": 6}
        assert found == [fields for commit in DENSE for fields in commit.values()]
        assert [hit["id"] for hit in hits] == [f"d{i}" for i in range(6)]
        assert Client().commit({"d0": None}) == {"version": 7, "documents": 5}


if __name__ == "__main__":
    three_documents()
    killed_partway()
    short_of_memory()
