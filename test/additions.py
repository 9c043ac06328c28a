#!/usr/bin/env python3
# Runs the largest books and the longest chain of additions through the built server.
import json
import random
import zlib

from gateway import Server, addition, leave_most_additions_waiting, upload


# Every addition arrives before its base, so one text saves all of the books. They have over 64 MiB
# between them, which is as much as the store would take in one change by default.
def largest_books_all_at_once():
    count = 1_000
    phone = "+233200000006"
    books = ["x"]
    for size in [33_000, 33_000, 34_003 - count]:
        pieces = ["y" * min(size - start, 137) for start in range(0, size, 137)]
        for text in addition(len(books), books[-1], pieces):
            assert server.text(phone, 0, text) == "OK pending"
        books.append(books[-1] + "y" * size)

    book = books[-1]
    for number in range(5, count + 2):
        [text] = addition(number % 256, book, ["z"])
        assert server.text(phone, number, text) == "OK pending"
        book += "z"

    assert len(server.listing(f"PENDING {phone}")) == count
    assert server.listing(f"ASK {phone}") == []
    numbers = " ".join(str(number) for number in range(1, count + 1))
    assert server.text(phone, 0, upload(0, ["x"])[0]) == f"OK joined {numbers}"

    server.kill_and_restart()

    [left] = server.listing(f"PENDING {phone}")
    assert left.endswith(" oversize")
    assert json.loads(server.request(f"BOOK {phone} {count}")[3:]) == book[:100_000]
    assert server.request(f"SEND {phone} {count} 2") == "ERR unsendable"
    assert len(server.listing(f"SEND {phone} {count} 3")) == 221


# One text would make a book more than the quota allows, so it makes none until one is dropped.
def most_additions_waiting():
    phone = "+233200000007"
    leave_most_additions_waiting(server, phone)
    assert len(server.listing(f"PENDING {phone}")) == 10_000
    assert server.listing(f"ASK {phone}") == []

    [base] = upload(255, ["x"])
    assert server.text(phone, 0, base) == "ERR full"
    assert server.listing(f"RECEIPT {phone}") == []
    assert server.request(f"DROP {phone} 255 1") == "OK 1"
    assert server.text(phone, 0, base) == "OK joined " + " ".join(map(str, range(1, 10_001)))
    assert server.listing(f"PENDING {phone}") == []


# A phone's books all have one time and a long beginning, and come in no order. Each that has a high
# number is only the beginning of one with a low number.
def most_books_with_one_time():
    phone = "+233200000013"
    base = "x" * 10_000
    for text in upload(0, ["x" * 100] * 100):
        assert server.text(phone, 0, text).startswith("OK")

    endings = [f"{number}," for number in random.Random(1).sample(range(4_999), 4_999)]
    for number, ending in enumerate([each + "z" for each in endings] + endings, 2):
        [text] = addition(number % 256, base, [ending])
        assert server.text(phone, 0, text) == f"OK joined {number}"

    newest = base + endings[-1] + "z"
    assert server.listing(f"RECEIPT {phone}") == [f'gsm7 "!{zlib.crc32(newest.encode()):08x}"']


with Server() as server:
    largest_books_all_at_once()
    most_additions_waiting()
    most_books_with_one_time()
