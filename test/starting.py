#!/usr/bin/env python3
# Checks the exit code of a built server that can't start.
import os
import subprocess

from gateway import COMMAND, TOKEN, Server, upload


def exit_code(**settings):
    env = {name: value for name, value in os.environ.items() if name != "TOKENS"}
    return subprocess.run(COMMAND, env=env | settings, timeout=60).returncode


with Server() as server:
    phone = "+233200000014"
    assert server.text(phone, 0, upload(1, ["Ama 5. "])[0]) == "OK joined 1"

    assert exit_code(TOKENS=f"gateway:{TOKEN}") == 3  # The data is in use.
    assert server.request(f"BOOK {phone} 1") == 'OK "Ama 5. "'

assert exit_code() == 2
