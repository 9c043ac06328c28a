#!/usr/bin/env python3
# Runs COPY through the built server, with the largest books and at the quota.
import json

from gateway import Server, addition, leave_most_additions_waiting, upload

OLD = "+233200000008"


def copy_joins_the_largest_books():
    new = "+233200000009"
    book = "x"
    for number in [3, 4, 5]:
        for text in addition(number, book, ["y" * 132] * 250):
            reply = server.text(OLD, number, text)
        assert reply == f"OK joined {number}"
        book += "y" * 33_000

    for number in range(2, 1_001):
        assert server.text(new, number, addition(number % 256, book, ["z"])[0]) == "OK pending"
        book += "z"

    assert server.request(f"COPY {OLD} 5 {new}") == "OK 1"
    assert server.request(f"COPY {new} 1000 {OLD}") == "OK 6"

    server.kill_and_restart()

    assert len(server.listing(f"BOOKS {new}")) == 1_000
    assert server.listing(f"PENDING {new}") == []
    assert len(book) == 100_000
    assert json.loads(server.request(f"BOOK {OLD} 6")[3:]) == book


# The copy would make a book more than the quota allows, so it makes none until one is dropped.
def copy_at_the_quota():
    new = "+233200000010"
    leave_most_additions_waiting(server, new)
    waiting = server.listing(f"PENDING {new}")
    assert server.request(f"COPY {OLD} 1 {new}") == "ERR full"
    assert server.listing(f"BOOKS {new}") == []
    assert server.listing(f"PENDING {new}") == waiting

    assert server.request(f"DROP {new} 255 1") == "OK 1"
    assert server.request(f"COPY {OLD} 1 {new}") == "OK 1"
    books = server.listing(f"BOOKS {new}")
    assert len(books) == 10_000

    # Only a book that the phone already has needs no room.
    assert server.request(f"COPY {OLD} 2 {new}") == "ERR full"
    assert server.request(f"COPY {OLD} 99 {new}") == "ERR missing"
    assert server.request(f"COPY {OLD} 1 {new}") == "OK 1"
    assert server.request(f"COPY {new} 10000 {new}") == "OK 10000"
    assert server.listing(f"BOOKS {new}") == books


with Server() as server:
    assert server.text(OLD, 0, upload(1, ["x"])[0]) == "OK joined 1"
    assert server.text(OLD, 0, upload(2, ["one more"])[0]) == "OK joined 2"
    copy_joins_the_largest_books()
    copy_at_the_quota()
