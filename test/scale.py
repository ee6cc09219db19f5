#!/usr/bin/env python3
"""Surveys 20,000 documents against a schema with thousands of goals, and then checks that the ones
worth keeping leave the same goals uncovered."""
import json
import random
import re
import subprocess
import tempfile
import time

rng = random.Random(1)
KINDS, FIELDS, DOCUMENTS = 40, 20, 20_000


def event_schema(kind):
    fields = {f"n{i}": {"type": "integer", "minimum": 0, "maximum": 50} for i in range(FIELDS)}
    fields["id"] = {"type": "string", "pattern": "^[a-z]+(-[0-9]+)+$", "maxLength": 20}
    fields["kind"] = {"const": kind}
    fields["children"] = {"type": "array", "items": {"$ref": "#"}}
    return {"type": "object", "required": ["kind", "id"], "properties": fields, "additionalProperties": False}


def event(depth):
    fields = {f"n{i}": rng.randint(0, 50) for i in range(FIELDS) if rng.random() < 0.6}
    if rng.random() < 0.05:
        fields[f"n{rng.randint(0, FIELDS)}"] = rng.choice([-1, 51, "x"])
    if depth:
        fields["children"] = [event(depth - 1) for _ in range(rng.randint(0, 3))]
    return {"kind": rng.randrange(KINDS), "id": f"event-{rng.randrange(10**6)}", **fields}


def survey(work, documents):
    with open(f"{work}/documents.jsonl", "w") as file:
        file.writelines(json.dumps(document) + "\n" for document in documents)
    start = time.monotonic()
    command = [f"{work}/demo", f"{work}/schema.json", f"{work}/documents.jsonl"]
    report = subprocess.run(command, check=True, stdout=subprocess.PIPE, text=True).stdout
    kept = [documents[int(line) - 1] for line in re.findall(r"^  line (\d+):", report, re.M)]
    print(f"{report.splitlines()[0]} Kept {len(kept)}, in {time.monotonic() - start:.1f} s.")
    return re.findall(r"^  #.*", report, re.M), kept


with tempfile.TemporaryDirectory() as work:
    subprocess.run(["stet", "build", "demo/main.stet", "-o", f"{work}/demo"], check=True)
    with open(f"{work}/schema.json", "w") as file:
        json.dump({"oneOf": [event_schema(kind) for kind in range(KINDS)]}, file)

    uncovered, kept = survey(work, [event(depth=2) for _ in range(DOCUMENTS)])
    assert uncovered and 0 < len(kept) < DOCUMENTS / 5
    assert survey(work, kept) == (uncovered, kept)
