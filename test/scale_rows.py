#!/usr/bin/env python3
"""Asks for suggestions on lists of thousands of rows. A goal that no change earns is tried in every
row, so it mustn't cost a pass over the whole list each time."""
import json
import math
import resource
import subprocess
import sys

import cases
import driver
import model
from cases import rng

# Each case takes under two seconds, and would take minutes with a pass for each row.
SECONDS_ALLOWED = 20


def owned_rows(tag, count):
    schema = {"items": {"properties": {"tags": {"items": tag}}}, "contains": {"required": ["owner"]}}
    return schema, [{"owner": 1}] + count * [{"tags": []}]


def codes_in_a_contains():
    codes = {"enum": [f"c{i}" for i in range(250)]}
    return *owned_rows(codes, 100), 251, ["#/contains broken"]


def strings_in_a_contains():
    return *owned_rows({"type": "string"}, 10_000), 1, ["#/contains broken"]


def contains_in_each_row():
    roles = {"items": {"enum": ["user", "admin", "guest"]}, "contains": {"const": "user"}}
    schema = {"maxItems": 10_000, "items": {"properties": {"roles": roles}}}
    unfilled = ["contains broken", "items/enum broken", "items/enum/1 chosen", "items/enum/2 chosen"]
    return schema, [{"roles": ["user"]}], 3, [f"#/items/properties/roles/{goal}" for goal in unfilled]


def max_properties_in_each_row():
    row = {"required": ["x", "y"], "properties": {"x": {}, "y": {}}, "maxProperties": 2, "additionalProperties": False}
    unfilled = ["#/items/additionalProperties broken", "#/items/maxProperties broken"]
    return {"maxItems": 5000, "items": row}, [{"x": 1, "y": 2}], 4, unfilled


def closed_payments():
    kinds = [
        {"required": ["kind"], "properties": {"kind": {"const": kind}, field: {"type": "string"}}}
        for kind, field in [("card", "number"), ("bank", "iban"), ("cash", "till")]
    ]
    schema = {"items": {"type": "object", "unevaluatedProperties": False, "oneOf": kinds}}
    unfilled = [f"#/items/oneOf/{i}/properties/kind/const broken" for i in (1, 2)] + ["#/items/type broken"]
    return schema, 4000 * [{"kind": "card", "number": "4242"}], 11, unfilled


def unique_rows():
    schema = {"items": {"properties": {"tags": {"items": {"type": "string"}}}}, "uniqueItems": True, "maxItems": 10_000}
    rows = [{"id": i, "tags": []} for i in range(10_000)]
    return schema, rows, 2, ["#/maxItems broken", "#/uniqueItems broken"]


def contains_under_a_not():
    schema = {"items": {"type": "object"}, "not": {"contains": {"required": ["banned"]}}}
    return schema, [{"id": i} for i in range(10_000)], 0, ["#/items/type broken", "#/not broken"]


def two_faults_in_each_grown_row():
    empty = {"properties": {"tags": {"maxItems": 0}}}
    unfilled = [f"#/items/allOf/{i}/properties/tags/maxItems broken" for i in (0, 1)]
    return {"items": {"allOf": [empty, empty]}}, 10_000 * [{"tags": []}], 1, unfilled


def drawn_case():
    """Returns a random schema for a list or a table, and a way to make a valid one of any length."""
    style = cases.Style(2020, [], has_leftovers=True)
    while True:
        row, around = cases.random_schema(2, [], style), cases.random_schema(2, [], style)
        keyword = rng.choice(["items", "additionalProperties"])
        schema = {keyword: row, **rng.choice([{"allOf": [around]}, {"anyOf": [around, True]}, {"not": around}])}
        first, other = cases.random_value(), {"a": cases.random_value(), "b": rng.choice([[], cases.random_value()])}

        def document(count):
            rows = [first] + [{**other, "c": i} for i in range(count)]
            return rows if keyword == "items" else {f"row{i}": row for i, row in enumerate(rows)}

        if model.accepts(model.read({"main": schema}, "main"), cases.ROOT, document(5)):
            return schema, document


def suggest(package, schema, document):
    """Returns the answer and the processor's time, which other scripts affect less than the clock's."""
    start = resource.getrusage(resource.RUSAGE_CHILDREN).ru_utime
    try:
        answer = package.suggest(schema, [document], SECONDS_ALLOWED)
    except subprocess.TimeoutExpired:
        return None, math.inf
    return answer, resource.getrusage(resource.RUSAGE_CHILDREN).ru_utime - start


CASES = [
    codes_in_a_contains, strings_in_a_contains, contains_in_each_row, max_properties_in_each_row, closed_payments,
    unique_rows, contains_under_a_not, two_faults_in_each_grown_row,
]

with driver.built(is_optimized=True) as package:
    too_slow = []
    for case in CASES:
        schema, document, suggestions, unfilled = case()
        answer, seconds = suggest(package, schema, document)
        print(f"{case.__name__}: {seconds:.1f} s.")
        if answer is None:
            too_slow.append(case.__name__)
        else:
            assert (len(answer["suggestions"]), answer["unfilled"]) == (suggestions, unfilled), answer["unfilled"]

    # Eight times the rows should take eight times as long, and would take 64 with a pass for each.
    for _ in range(cases.case_count // 10):
        schema, document = drawn_case()
        (_, short), (_, long) = suggest(package, schema, document(200)), suggest(package, schema, document(1600))
        if long > 24 * short + 0.3:
            too_slow.append(f"{short:.2f} s and then {long:.2f} s for {json.dumps(document(1))} against {json.dumps(schema)}")

    if too_slow:
        sys.exit("\n".join([f"{len(too_slow)} are too slow:", *too_slow]))
