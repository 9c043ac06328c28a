#!/usr/bin/env python3
# Takes the built server to the limits on whole uploads, through kills and a shutdown.
import base64
import json
import time
import zlib

from gateway import Server, upload


# Returns the pieces of a book that fills 255 texts, one in five of them with wide letters.
def longest_book(title):
    pieces = [
        f"{title} {n}: Yɛtuaa sika, ɔdɔ\n".ljust(64, ".") if n % 5 == 0
        else f"{title} {n}: Ama paid 5\n".ljust(154, ".")
        for n in range(255)
    ]
    pieces[-1] = pieces[-1][:146]
    return pieces


def longest_uploads_share_a_reference():
    phone = "+233200000001"
    books = [longest_book("Monday"), longest_book("Friday")]
    uploads = [upload(7, pieces) for pieces in books]
    for day, texts in enumerate(uploads):
        for index in reversed(range(255)):
            if index % 3 != day:
                assert server.text(phone, day * 345_600 + index, texts[index]) == "OK pending"

    server.kill_and_restart()

    [request] = server.listing(f"ASK {phone}")
    entries = base64.b64decode(json.loads(request.removeprefix("gsm7 "))[1:])
    wanted = []
    for at in range(0, len(entries), 6):
        first, bits = entries[at + 2], int.from_bytes(entries[at + 3:at + 6], "big")
        wanted += [first] + [first + n for n in range(1, 25) if bits >> (24 - n) & 1]
    assert wanted == [part for part in range(1, 256) if part % 3 != 0]

    for day, texts in enumerate(uploads):
        for part in wanted:
            assert server.text(phone, 900_000 + day * 300 + part, texts[part - 1]).startswith("OK")
    assert server.listing(f"PENDING {phone}") == []

    for number, pieces in enumerate(books, 1):
        assert json.loads(server.request(f"BOOK {phone} {number}")[3:]) == "".join(pieces)
        lines = [line.split(" ", 1) for line in server.listing(f"SEND {phone} {number}")]
        assert [json.loads(text) for _, text in lines] == upload(number, pieces)
        assert [name for name, _ in lines] == ["gsm7" if p.isascii() else "ucs2" for p in pieces]


# Sixteen uploads with wrong checksums make the search try all that it may.
def fullest_pile():
    phone = "+233200000002"
    uploads = [upload(7, longest_book(f"Book {n}")) for n in range(16)]
    for index in range(255):
        for n, texts in enumerate(uploads):
            text = texts[index] if index < 254 else texts[index][:-8] + "00000000"
            assert server.text(phone, index * 16 + n, text) == "OK pending"

    assert server.text(phone, 5_000, "0701ffone more") == "ERR full"
    assert len(server.listing(f"PENDING {phone}")) == 16
    assert len(server.listing(f"ASK {phone}")) == 1
    assert server.request(f"DROP {phone} 7 255 2027-01-01T00:00:01Z") == "OK 1"
    assert server.request(f"DROP {phone} 7 255") == "OK 4079"


# A book is sent again 15 times with every part but the last garbled, and more books then push out
# the closing fragments that those came with.
def most_strays():
    phone = "+233200000005"
    saved = upload(7, longest_book("Saved"))
    garbled = [upload(7, longest_book(f"?{n}"))[:-1] + saved[-1:] for n in range(15)]
    later = [upload(7, longest_book(f"Book {n}")) for n in range(18)]
    for day, texts in enumerate([saved] + garbled + later):
        for index, text in enumerate(texts):
            assert server.text(phone, day * 86_400 + index, text).startswith("OK")

    server.kill_and_restart()

    assert len(server.listing(f"BOOKS {phone}")) == 19
    strays = [f"7 255 2027-01-{day:02}T00:00:00.000Z stray 1-254" for day in range(2, 17)]
    assert server.listing(f"PENDING {phone}") == strays
    assert server.listing(f"ASK {phone}") == []
    assert server.request(f"DROP {phone} 7 255 2027-01-16T00:00:00Z") == f"OK {14 * 254}"
    assert server.listing(f"PENDING {phone}") == strays[-1:]


def most_pending_parts():
    phone = "+233200000003"
    texts = [f"{reference:02x}01{count:02x}a" for reference in range(250) for count in range(2, 42)]
    for text in texts:
        assert server.text(phone, 0, text) == "OK pending"

    assert server.text(phone, 0, "ff0102a") == "ERR full"
    assert len(server.listing(f"PENDING {phone}")) == 10_000
    requests = server.listing(f"ASK {phone}")
    assert len(requests) == 724  # 250 * (25 uploads of one entry + 15 of two), at 19 to a text
    assert all(len(json.loads(line[5:])) <= 160 for line in requests)

    # The fragment that finishes an upload is still taken.
    assert server.text(phone, 0, upload(0, ["a", "b"])[1]) == "OK joined 1"


def most_books():
    phone = "+233200000004"
    for number in range(1, 10_001):
        [text] = upload(number % 256, [f"Week {number}"])
        assert server.text(phone, number, text) == f"OK joined {number}"

    assert server.text(phone, 0, upload(0, ["one more"])[0]) == "ERR full"
    assert len(server.listing(f"BOOKS {phone}")) == 10_000
    assert server.listing(f"RECEIPT {phone}") == [f'gsm7 "!{zlib.crc32(b"Week 10000"):08x}"']


with Server() as server:
    for check in [
        longest_uploads_share_a_reference, fullest_pile, most_strays, most_pending_parts, most_books
    ]:
        began = time.monotonic()
        check()
        print(f"{check.__name__}: {time.monotonic() - began:.1f} s", flush=True)

    server.process.terminate()
    assert server.process.wait(20) == 0
