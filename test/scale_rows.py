#!/usr/bin/env python3
"""Asks for suggestions on lists of thousands of rows. A goal that no change earns is tried in every
row, so it mustn't cost a pass over the whole list each time."""
import json
import subprocess
import sys
import tempfile
import time

# Each case takes under two seconds, and would take minutes with a pass for each row.
SECONDS_ALLOWED = 20


def owned_rows(tag, count):
    schema = {"items": {"properties": {"tags": {"items": tag}}}, "contains": {"required": ["owner"]}}
    return schema, [{"owner": 1}] + count * [{"tags": []}]


def codes_in_a_contains():
    codes = {"enum": [f"c{i}" for i in range(250)]}
    return *owned_rows(codes, 100), 251, ["#/contains broken"]


def strings_in_a_contains():
    return *owned_rows({"type": "string"}, 10_000), 1, ["#/contains broken"]


def contains_in_each_row():
    roles = {"items": {"enum": ["user", "admin", "guest"]}, "contains": {"const": "user"}}
    schema = {"maxItems": 10_000, "items": {"properties": {"roles": roles}}}
    unfilled = ["contains broken", "items/enum broken", "items/enum/1 chosen", "items/enum/2 chosen"]
    return schema, [{"roles": ["user"]}], 3, [f"#/items/properties/roles/{goal}" for goal in unfilled]


def max_properties_in_each_row():
    row = {"required": ["x", "y"], "properties": {"x": {}, "y": {}}, "maxProperties": 2, "additionalProperties": False}
    unfilled = ["#/items/additionalProperties broken", "#/items/maxProperties broken"]
    return {"maxItems": 5000, "items": row}, [{"x": 1, "y": 2}], 4, unfilled


def closed_payments():
    kinds = [
        {"required": ["kind"], "properties": {"kind": {"const": kind}, field: {"type": "string"}}}
        for kind, field in [("card", "number"), ("bank", "iban"), ("cash", "till")]
    ]
    schema = {"items": {"type": "object", "unevaluatedProperties": False, "oneOf": kinds}}
    unfilled = [f"#/items/oneOf/{i}/properties/kind/const broken" for i in (1, 2)] + ["#/items/type broken"]
    return schema, 4000 * [{"kind": "card", "number": "4242"}], 11, unfilled


CASES = [codes_in_a_contains, strings_in_a_contains, contains_in_each_row, max_properties_in_each_row, closed_payments]

with tempfile.TemporaryDirectory() as work:
    subprocess.run(["stet", "build", "tools/driver/main.stet", "-o", f"{work}/driver"], check=True)
    too_slow = []
    for case in CASES:
        schema, document, suggestions, unfilled = case()
        texts = [json.dumps(document)]
        with open(f"{work}/case", "w") as file:
            json.dump({"files": [("", json.dumps(schema))], "root": "#", "documents": texts, "starters": texts}, file)
        start = time.monotonic()
        try:
            run = subprocess.run([f"{work}/driver", f"{work}/case"], check=True, stdout=subprocess.PIPE, timeout=SECONDS_ALLOWED)
        except subprocess.TimeoutExpired:
            too_slow.append(case.__name__)
            continue
        print(f"{case.__name__}: {time.monotonic() - start:.1f} s.")
        answer = json.loads(run.stdout)
        assert (len(answer["suggestions"]), answer["unfilled"]) == (suggestions, unfilled), answer["unfilled"]
    if too_slow:
        sys.exit(f"Over {SECONDS_ALLOWED} s: {', '.join(too_slow)}")
