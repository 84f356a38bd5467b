#!/usr/bin/env python3
"""A long list takes about as much memory with 400 optional fields in its schema as with one."""

import json
import os
import subprocess
import tempfile
from pathlib import Path
from subprocess import PIPE

DOCUMENT = "[" + ",".join(['{"p0":1}'] * 100_000) + "]"


def schema(count):
    fields = {f"p{at}": {"type": "integer", "optional": True} for at in range(count)}
    items = {"type": "object", "fields": fields}
    return json.dumps({"versions": ["1"], "root": {"type": "list", "items": items}})


def peak_memory(folder, call, count, expected):
    with subprocess.Popen([folder / "probe", call], stdin=PIPE, stdout=PIPE, text=True) as probe:
        probe.stdin.write(f"{schema(count)}\n{DOCUMENT}")
        probe.stdin.close()
        answer = probe.stdout.read().strip()
        _, status, usage = os.wait4(probe.pid, 0)
    assert status == 0 and answer == expected, f"{call} with {count} fields gave {answer[:200]}"
    return usage.ru_maxrss


with tempfile.TemporaryDirectory() as name:
    folder = Path(name)
    subprocess.run(["stet", "build", "probe/main.stet", "-o", folder / "probe"], check=True)
    for call, expected in [("examine", "suits 1"), ("write", DOCUMENT), ("read", DOCUMENT)]:
        narrow, wide = (peak_memory(folder, call, count, expected) for count in (1, 400))
        print(f"{call}: {narrow} KB with one field, and {wide} KB with 400")
        assert wide <= 2 * narrow
