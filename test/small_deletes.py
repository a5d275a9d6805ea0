#!/usr/bin/env python3
"""Deletes a few documents at a time while a view holds them, until that's refused."""
import time

from client import Client
from library import Reader, keep, library


def one_at_a_time():
    with library("96M") as books:
        books.fill(count=20_000)
        reader, refusals = Reader(), 0
        books.shuffle()
        while books.ids and refusals < 100:
            if not books.delete(1):
                refusals += 1
                reader.check()

        reader.ask("CLOSE")
        assert books.delete(1)


def room_is_left(is_kept):
    with library("128M") as books:
        books.fill(count=23_000)
        holder, end = (Client(), f"RELEASE {keep()}") if is_kept else (Reader(), "CLOSE")
        books.shuffle()
        assert books.delete(50)
        while len(books.ids) > 18_000 and books.delete(50):
            pass

        holder.ask(end)
        deadline = time.monotonic() + 10
        while not books.takes_small_put():
            assert time.monotonic() < deadline, "writers are locked out"
            time.sleep(0.1)


one_at_a_time()
room_is_left(is_kept=True)
room_is_left(is_kept=False)
