#!/usr/bin/env python3
# Times repeats of long backups through the built server. It goes by the processor time that the
# server uses, since other scripts run beside this one.
import os
import random

from gateway import Server, upload

DAY = 86_400
TEN_O_CLOCK = 36_000


def processor_seconds():
    with open(f"/proc/{server.process.pid}/stat") as stat:
        fields = stat.read().rpartition(")")[2].split()
    return (int(fields[11]) + int(fields[12])) / os.sysconf("SC_CLK_TCK")


# The backups differ in these parts and the last.
def backup(week, differing):
    pieces = [
        (f"Week {week} page {n}. " if n in differing or n == 170 else f"Page {n}. ").ljust(140, "x")
        for n in range(1, 171)
    ]
    pieces[84] = "Kɔkɔ 8. "
    return upload(7, pieces)


def send_run(phone, day, texts, is_garbled=True):
    for at, text in enumerate(texts):
        sent = (day - 1) * DAY + TEN_O_CLOCK + 5 * at
        reply = server.text(phone, sent, text.replace("ɔ", "?") if is_garbled else text)
        assert reply.startswith("OK"), reply


# Sends each backup garbled, and returns the time that two days of garbled repeats then take.
def time_repeats(phone, backups):
    for week, texts in enumerate(backups):
        send_run(phone, 4 + week, texts)

    began = processor_seconds()
    for day in [10, 11]:
        send_run(phone, day, sum(backups, []))
    return processor_seconds() - began


def totals_at_the_top():
    phone = "+233200000011"
    backups = [backup(week, range(1, 5)) for week in range(6)]
    beginning = time_repeats(phone, backups)
    end = time_repeats("+233200000012", [backup(week, range(166, 170)) for week in range(6)])
    print(f"beginning: {beginning:.1f} s, end: {end:.1f} s", flush=True)
    assert beginning < 2.5 * end

    send_run(phone, 12, sum(backups, []), is_garbled=False)
    times = [line.split()[1] for line in server.listing(f"BOOKS {phone}")]
    assert sorted(times) == [f"2027-01-0{4 + week}T10:00:00.000Z" for week in range(6)]
    assert server.listing(f"RECEIPT {phone}") == ['gsm7 "!c2e08d9c"']


# Two backups that differ in ten parts make as many ways as are tried.
def differences_anywhere():
    def time_with(number, differing):
        return time_repeats(f"+2332000001{number:02}", [backup(week, differing) for week in [0, 1]])

    end = time_with(0, range(160, 170))
    places = [range(start, start + 10) for start in [1, 60, 120]]
    places += [range(1, 170, 17), [*range(1, 10), 169], random.Random(1).sample(range(1, 170), 10)]
    for number, differing in enumerate(places, 1):
        seconds = time_with(number, differing)
        print(f"{sorted(differing)}: {seconds:.1f} s, end: {end:.1f} s", flush=True)
        assert seconds < 3 * end


with Server() as server:
    differences_anywhere()
    totals_at_the_top()
