#!/usr/bin/env python3
"""Each build has the same limit on depth, works up to it, and refuses what's past it."""

import json
import re
import subprocess
import tempfile
from pathlib import Path

scratch = tempfile.TemporaryDirectory()
folder = Path(scratch.name)


def build(*options):
    subprocess.run(["stet", "build", "probe/main.stet", *options], check=True)


build("--js", folder)
build("--stack", "1048576", "-o", folder / "plain")
build("--stack", "1048576", "--dev", "-o", folder / "dev")
BUILDS = [[folder / "plain"], [folder / "dev"], ["node", folder / "main.js"]]


def answer(command, call, types, given):
    """Makes a call, with a schema whose root is the type n."""
    schema = {"versions": ["1"], "root": {"type": "n"}, "types": types}
    (folder / "schema").write_text(json.dumps(schema))
    (folder / "given").write_text(given)
    arguments = [call, folder / "schema", folder / "given"]
    run = subprocess.run(command + arguments, capture_output=True, text=True)
    return (run.stdout + run.stderr).strip()


def expect(call, types, given, expected):
    for command in BUILDS:
        got = answer(command, call, types, given)
        assert got == expected, f"{command[-1].name}: {call} of {given[:40]} gave {got[:200]}"


def nested(count, opening, inside):
    closing = "]" if opening == "[" else "}" * opening.count("{")
    return opening * count + inside + closing * count


def object_of(fields):
    return {"type": "object", "fields": fields}


def variant_of(fields):
    return {"type": "variant", "tag": "t", "cases": {"a": {"fields": fields}}}


LINK = {"type": "n", "optional": True}
GROUPED_LINK = {**LINK, "saved_as": {"1": ["a", "b", "c", "d"]}}
GROUPS = '"a":{"b":{"c":{"d":'
VARIANTS = {"n": variant_of({"k": LINK})}

TOO_DEEP = answer(BUILDS[0], "examine", VARIANTS, nested(1_500, '{"t":"a","k":', '{"t":"a"}'))
LIMIT = int(re.fullmatch(r"the document is nested more than (\d+) levels deep", TOO_DEEP)[1])
assert LIMIT >= 250

# A variant's tag is a level below it.
for count, expected in [(LIMIT - 2, "suits 1"), (LIMIT - 1, TOO_DEEP), (1_500, TOO_DEEP)]:
    expect("examine", VARIANTS, nested(count, '{"t":"a","k":', '{"t":"a"}'), expected)

# A group isn't a level.
document, file = nested(LIMIT - 1, '{"k":', "{}"), nested(LIMIT - 1, "{" + GROUPS, "{}")
expect("write", {"n": object_of({"k": GROUPED_LINK})}, document, file)
expect("read", {"n": object_of({"k": GROUPED_LINK})}, file, document)
