# What the scripts share. The test runner starts each in an empty folder, and sets PROGRAM and PORT.
import datetime
import json
import os
import socket
import subprocess
import zlib

TOKEN = os.urandom(16).hex()
PORT = int(os.environ["PORT"])
START = datetime.datetime(2027, 1, 1, tzinfo=datetime.timezone.utc)
COMMAND = [os.environ["PROGRAM"], "--listen", f"127.0.0.1:{PORT}", "--data", "data"]


# The built server, and one gateway that has signed in. It's killed at the end of its `with`.
class Server:
    def __enter__(self):
        os.mkdir("data", 0o700)
        self.start()
        return self

    def __exit__(self, *_):
        self.kill()

    def start(self):
        self.process = subprocess.Popen(
            COMMAND, env={**os.environ, "TOKENS": f"gateway:{TOKEN}"}, stdout=subprocess.PIPE
        )
        assert self.process.stdout.readline().startswith(b"listening")
        self.stream = socket.create_connection(("127.0.0.1", PORT), timeout=60).makefile("rwb")
        assert self.request(f"AUTH {TOKEN}") == "OK"

    def kill(self):
        self.process.kill()
        self.process.wait()

    def kill_and_restart(self):
        self.kill()
        self.start()

    def read_line(self):
        return self.stream.readline().decode().removesuffix("\n")

    def request(self, line):
        self.stream.write(line.encode() + b"\n")
        self.stream.flush()
        return self.read_line()

    def listing(self, line):
        count = int(self.request(line).removeprefix("OK "))
        return [self.read_line() for _ in range(count)]

    def text(self, phone, seconds, text):
        sent = (START + datetime.timedelta(seconds=seconds)).isoformat()
        return self.request(f"TEXT {phone} {sent} {json.dumps(text)}")


def upload(reference, pieces):
    texts = [f"{reference:02x}{n:02x}{len(pieces):02x}{p}" for n, p in enumerate(pieces, 1)]
    texts[-1] += f"{zlib.crc32(''.join(pieces).encode()):08x}"
    return texts


def addition(reference, base, pieces):
    texts = upload(reference, pieces)
    base_sum = zlib.crc32(base.encode())
    whole_sum = zlib.crc32("".join(pieces).encode(), base_sum)
    texts[-1] = f"+{texts[-1][:-8]}{base_sum:08x}{whole_sum:08x}"
    return texts


# Leaves 10,000 additions waiting on the book "x", so that saving it would make a book more than the
# quota allows. They're a chain, but for one under reference 255, which can be dropped by itself.
def leave_most_additions_waiting(server, phone):
    for number in range(2, 10_001):
        pieces = [""] * (number // 255 % 3) + ["x"]
        for text in addition(number % 255, "x" * (number - 1), pieces):
            assert server.text(phone, number, text) == "OK pending"

    assert server.text(phone, 0, addition(255, "x", ["y"])[0]) == "OK pending"
