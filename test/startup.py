#!/usr/bin/env python3
"""Checks that the built server only starts with a good ADMIN_TOKEN, and then says that it's ready."""
import os
import subprocess
import urllib.request

from service import PORTS, running

unset = {name: value for name, value in os.environ.items() if name != "ADMIN_TOKEN"}
for settings in [unset, unset | {"ADMIN_TOKEN": "x" * 15}]:
    ended = subprocess.run([os.environ["PROGRAM"]], env=settings, capture_output=True, text=True, timeout=60)
    assert ended.returncode == 2 and "ADMIN_TOKEN" in ended.stderr, (ended.returncode, ended.stderr)

with running(copies=1):
    with urllib.request.urlopen(f"http://127.0.0.1:{PORTS[0]}/healthz", timeout=60) as reply:
        assert reply.status == 200
