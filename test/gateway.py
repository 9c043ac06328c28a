# What the scripts share. The test runner starts each in an empty folder, and sets PROGRAM and PORT.
import datetime
import json
import os
import socket
import subprocess
import zlib

TOKEN = os.urandom(16).hex()
PORT = int(os.environ["PORT"])
START = datetime.datetime(2027, 1, 1, tzinfo=datetime.timezone.utc)


class Server:
    def __init__(self):
        self.process = subprocess.Popen(
            [os.environ["PROGRAM"], "--listen", f"127.0.0.1:{PORT}", "--data", "data"],
            env={**os.environ, "TOKENS": f"gateway:{TOKEN}"},
            stdout=subprocess.PIPE,
        )
        assert self.process.stdout.readline().startswith(b"listening")
        self.stream = socket.create_connection(("127.0.0.1", PORT), timeout=60).makefile("rwb")
        assert self.request(f"AUTH {TOKEN}") == "OK"

    def read_line(self):
        return self.stream.readline().decode().removesuffix("\n")

    def request(self, line):
        self.stream.write(line.encode() + b"\n")
        self.stream.flush()
        return self.read_line()

    def listing(self, line):
        count = int(self.request(line).removeprefix("OK "))
        return [self.read_line() for _ in range(count)]

    def text(self, phone, seconds, text):
        sent = (START + datetime.timedelta(seconds=seconds)).isoformat()
        return self.request(f"TEXT {phone} {sent} {json.dumps(text)}")


def upload(reference, pieces):
    texts = [f"{reference:02x}{n:02x}{len(pieces):02x}{p}" for n, p in enumerate(pieces, 1)]
    texts[-1] += f"{zlib.crc32(''.join(pieces).encode()):08x}"
    return texts


def addition(reference, base, pieces):
    texts = upload(reference, pieces)
    base_sum = zlib.crc32(base.encode())
    whole_sum = zlib.crc32("".join(pieces).encode(), base_sum)
    texts[-1] = f"+{texts[-1][:-8]}{base_sum:08x}{whole_sum:08x}"
    return texts
