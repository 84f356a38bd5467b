#!/usr/bin/env python3
"""Each build has the same limit on depth, works up to it, and refuses what's past it."""

import json
import os
import re
import shutil
import subprocess
import tempfile
from pathlib import Path

if not shutil.which("node"):
    Path(os.environ["SKIP_FILE"]).write_text("Node isn't installed")
    raise SystemExit(0)

scratch = tempfile.TemporaryDirectory()
folder = Path(scratch.name)


def build(*options):
    subprocess.run(["stet", "build", "probe/main.stet", *options], check=True)


build("--js", folder)
build("--stack", "1048576", "-o", folder / "plain")
build("--stack", "1048576", "--dev", "-o", folder / "dev")
BUILDS = [[folder / "plain"], [folder / "dev"], ["node", folder / "main.js"]]


def answer(command, call, types, given):
    """Makes a call, with a schema whose root is the type n."""
    schema = {"versions": ["1"], "root": {"type": "n"}, "types": types}
    lines = f"{json.dumps(schema)}\n{given}"
    run = subprocess.run(command + [call], input=lines, capture_output=True, text=True)
    return (run.stdout + run.stderr).strip()


def expect(call, types, given, expected):
    for command in BUILDS:
        got = answer(command, call, types, given)
        assert got == expected, f"{command[-1].name}: {call} of {given[:40]} gave {got[:200]}"


def nested(count, opening, inside):
    closing = "]" if opening == "[" else "}" * opening.count("{")
    return opening * count + inside + closing * count


def object_of(fields):
    return {"type": "object", "fields": fields}


def variant_of(fields):
    return {"type": "variant", "tag": "t", "cases": {"a": {"fields": fields}}}


LINK = {"type": "n", "optional": True}
GROUPED_LINK = {**LINK, "saved_as": {"1": ["a", "b", "c", "d"]}}
GROUPS = '"a":{"b":{"c":{"d":'
VARIANTS = {"n": variant_of({"k": LINK})}

TOO_DEEP = answer(BUILDS[0], "examine", VARIANTS, nested(1_500, '{"t":"a","k":', '{"t":"a"}'))
LIMIT = int(re.fullmatch(r"the document is nested more than (\d+) levels deep", TOO_DEEP)[1])
assert LIMIT >= 250

# A variant's tag is a level below it.
for count, expected in [(LIMIT - 2, "suits 1"), (LIMIT - 1, TOO_DEEP), (1_500, TOO_DEEP)]:
    expect("examine", VARIANTS, nested(count, '{"t":"a","k":', '{"t":"a"}'), expected)

# A group isn't a level.
document, file = nested(LIMIT - 1, '{"k":', "{}"), nested(LIMIT - 1, "{" + GROUPS, "{}")
expect("write", {"n": object_of({"k": GROUPED_LINK})}, document, file)
expect("read", {"n": object_of({"k": GROUPED_LINK})}, file, document)

# Every way to nest: a type, one level of its document and of its file, what's at the bottom, and
# how many levels that has.
SHAPES = [
    ({"type": "list", "items": {"type": "n"}}, "[", "[", "[]", 1),
    ({"type": "map", "items": {"type": "n"}}, '{"k":', '{"k":', "{}", 1),
    (object_of({"k": LINK}), '{"k":', '{"k":', "{}", 1),
    (object_of({"k": GROUPED_LINK}), '{"k":', "{" + GROUPS, "{}", 1),
    (variant_of({"k": LINK}), '{"t":"a","k":', '{"t":"a","k":', '{"t":"a"}', 2),
    (variant_of({"k": GROUPED_LINK}), '{"t":"a","k":', '{"t":"a",' + GROUPS, '{"t":"a"}', 2),
]

for shape, in_document, in_file, bottom, bottom_levels in SHAPES:
    for levels in (LIMIT, LIMIT + 1, 2 * LIMIT):
        count = levels - bottom_levels
        document, file = nested(count, in_document, bottom), nested(count, in_file, bottom)
        expect("write", {"n": shape}, document, file if levels == LIMIT else TOO_DEEP)
        expect("read", {"n": shape}, file, document if levels == LIMIT else TOO_DEEP)

# A condition's path may lead to the last level.
for steps in (LIMIT - 1, LIMIT):
    path = "k/" * (steps - 1) + "t"
    banned = {"feature": "f", "in": "", "when": {path: {"is": "a"}}}
    types = {"n": {**variant_of({"k": LINK}), "combinations": [banned]}}
    document = nested(LIMIT - 2, '{"t":"a","k":', '{"t":"a"}')
    if steps < LIMIT:
        expect("write", types, document, f"in version 1, /{path} must change (f)")
    else:
        place = f"types.n.combinations[0].when.{path[:100]}..."
        expect("write", types, document, f"the schema's {place}: leads more than {LIMIT} levels deep")


def chain(count, shape_of, default):
    """Returns the types c0, c1 and so on, each of which has the next by default."""
    types = {f"c{count}": shape_of({})}
    for at in range(count):
        types[f"c{at}"] = shape_of({"k": {"type": f"c{at + 1}", "default": default}})
    return types


# A fixed value may have as many levels as a document, and be in the way at the bottom of one.
for shape_of, opening, bottom, bottom_levels in [
    (object_of, '{"k":', "{}", 1),
    (variant_of, '{"t":"a","k":', '{"t":"a"}', 2),
]:
    fixed = {"type": "c0", "in": "", "fixed": json.loads(bottom), "feature": "f"}
    outer = {"n": {"type": "variant", "tag": "t", "cases": {
        "a": {"fields": {"k": LINK}}, "b": {"fields": {"x": fixed}},
    }}}
    document = nested(LIMIT - 2, '{"t":"a","k":', '{"t":"b"}')
    count = LIMIT - bottom_levels
    obstacle = f"{'/k' * (LIMIT - 2)}/x must be {nested(count, opening, bottom)} (f)"
    types = outer | chain(count, shape_of, json.loads(bottom))
    expect("write", types, document, f"in version 1, {obstacle}")
    expect("read", types, document, TOO_DEEP)

    reason = f"contains itself in version 1, or is over {LIMIT} levels deep"
    types = outer | chain(count + 1, shape_of, json.loads(bottom))
    expect("write", types, document, f"the schema's types.n.cases.b.fields.x.fixed: {reason}")
