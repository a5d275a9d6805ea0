"""Starts the built server, and talks to it, for the scripts in this folder."""
import contextlib
import json
import os
import pathlib
import shutil
import socket
import subprocess
import sys

PORT = int(os.environ["PORT"])


class Refused(Exception):
    """An ERR reply. Its one argument is the error's code."""


class Client:
    def __init__(self):
        self.socket = socket.create_connection(("127.0.0.1", PORT), timeout=60)
        self.socket.setsockopt(socket.IPPROTO_TCP, socket.TCP_NODELAY, 1)
        self.replies = self.socket.makefile("rb")

    def close(self):
        self.replies.close()
        self.socket.close()

    def ask(self, request):
        self.socket.sendall(request.encode() + b"\n")
        status, _, body = self.replies.readline().decode().rstrip("\n").partition(" ")
        if status == "ERR":
            raise Refused(body.split()[0])
        assert status == "OK", f"no reply to {request[:60]}"
        return json.loads(body) if body else None

    def refusal(self, request):
        """Returns the error's code, or None if the request is accepted."""
        try:
            self.ask(request)
        except Refused as refused:
            return refused.args[0]

    def commit(self, documents):
        """Takes the fields for each id, or None to delete it."""
        self.ask("BEGIN")
        for id, fields in documents.items():
            self.ask(f"DELETE {id}" if fields is None else put(id, fields))
        return self.ask("COMMIT")

    def try_commit(self, documents):
        """Returns whether it was saved. It sends many lines at once, and allows only ERR full."""
        edits = [f"DELETE {id}" if it is None else put(id, it) for id, it in documents.items()]
        requests, replies = ["BEGIN", *edits, "COMMIT"], []
        for start in range(0, len(requests), 500):
            some = requests[start : start + 500]
            self.socket.sendall("".join(line + "\n" for line in some).encode())
            replies += [self.replies.readline() for _ in some]

        refusal = next((reply for reply in replies if not reply.startswith(b"OK")), None)
        assert refusal is None or refusal.startswith(b"ERR full "), refusal or "no reply"
        return refusal is None

    def hits(self, query, page_size=100, html=False):
        total = self.ask(f"SEARCH {query}")["total"]
        hits, offset = [], 0
        while offset is not None:
            page = self.ask(f"PAGE {offset} {page_size}{' html' if html else ''}")
            hits += page["hits"]
            offset = page.get("next")
        assert len(hits) == total
        return hits

    def keep(self, seconds=600):
        """Returns the token."""
        return self.ask(f"KEEP {seconds}")["token"]


class Reader(Client):
    """Opens a view and searches it. `check` makes sure that its first page is still the same."""

    def __init__(self, query="w5000"):
        super().__init__()
        self.ask("OPEN")
        self.ask(f"SEARCH {query}")
        self.page = self.ask("PAGE 0 10")
        assert self.page["hits"]

    def check(self):
        assert self.ask("PAGE 0 10") == self.page


def keep_latest_view():
    """Returns a token, which is all that holds the view."""
    client = Client()
    client.ask("OPEN")
    token = client.keep()
    client.ask("CLOSE")
    return token


def put(id, fields):
    return f"PUT {id} {json.dumps(fields, ensure_ascii=False, separators=(',', ':'))}"


def until_full(try_adding, after_each=lambda: None):
    """Calls `try_adding` until it returns False. Returns how many times it had room."""
    for count in range(1_000):
        if not try_adding():
            return count
        after_each()
    raise AssertionError("the memory never filled")


class Process(subprocess.Popen):
    def log(self):
        return pathlib.Path("log").read_text()


@contextlib.contextmanager
def launched(**settings):
    """Runs the server on the folder data, and kills it at the end."""
    with open("log", "w") as log:
        process = Process(
            [os.environ["PROGRAM"], "--listen", f"127.0.0.1:{PORT}"],
            stdout=subprocess.PIPE,
            stderr=log,
            env={**os.environ, **settings},
        )
    try:
        yield process
    finally:
        process.kill()
        process.wait()
        sys.stderr.write(process.log())


@contextlib.contextmanager
def server(**settings):
    """Like launched, but waits until the server is listening."""
    with launched(**settings) as process:
        assert process.stdout.readline().startswith(b"listening"), "the server didn't start"
        yield process


def remove_data():
    shutil.rmtree("data", ignore_errors=True)


def new_server(**settings):
    """Like server, but it starts with no data."""
    remove_data()
    return server(**settings)
