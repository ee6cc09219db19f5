#!/usr/bin/env python3
"""Asks for suggestions with about a thousand goals and a hundred starters. The slow part is a goal
that no change earns, since it's tried everywhere, so these schemas have many kinds of those."""
import random
import time

import driver

rng = random.Random(1)
STARTERS, SECONDS_ALLOWED = 100, 60

# Each kind of field, with a way to pick its value.
FIELDS = [
    ({"type": "integer", "minimum": 0, "maximum": 50}, lambda: rng.randint(1, 49)),
    ({"type": "string", "enum": ["a", "b"], "maxLength": 5000}, lambda: "a"),
    ({"type": "string", "pattern": "^[A-Z]{2}[0-9]+X$", "maxLength": 20}, lambda: f"AB{rng.randrange(999)}X"),
    ({"type": "array", "uniqueItems": True, "maxItems": 20}, lambda: rng.sample(range(99), 2)),
]


def fields(numbers):
    return {f"f{i}": FIELDS[i % len(FIELDS)][0] for i in numbers}


def record(numbers):
    return {f"f{i}": FIELDS[i % len(FIELDS)][1]() for i in numbers if rng.random() < 0.9}


def wide():
    schema = {"type": "object", "properties": fields(range(180)), "additionalProperties": False}
    return schema, lambda: record(range(180))


def restated():
    """No constraint can be broken alone, since each is there twice."""
    half = {"properties": fields(range(90))}
    return {"allOf": [half, half]}, lambda: record(range(90))


def overlapping():
    """Every document matches every alternative, so nothing inside one is earned."""
    groups = [{"properties": fields(range(start, start + 18))} for start in range(0, 180, 18)]
    return {"anyOf": groups, "unevaluatedProperties": False}, lambda: record(range(180))


def kinds():
    """The starters are trees of one kind, whose fields the 24 other kinds have too."""
    def kind(tag):
        own = {"kind": {"type": "string", "const": tag}, "parts": {"items": {"$ref": "#"}}}
        return {"type": "object", "required": ["kind"], "properties": {**fields(range(6)), **own}}

    def tree(depth=2):
        return {"kind": "k0", **record(range(6)), "parts": [tree(depth - 1) for _ in range(depth and 3)]}

    return {"oneOf": [kind(f"k{i}") for i in range(25)]}, tree


def conditions():
    tags = [{"required": ["kind"], "properties": {"kind": {"const": i}}} for i in range(28)]
    schema = {"properties": {"kind": {"enum": list(range(28))}}}
    schema["allOf"] = [{"if": tag, "then": {"properties": fields(range(6))}} for tag in tags]
    return schema, lambda: {"kind": 0, **record(range(6))}


def codes():
    """Deleting any const would make the other places' codes match twice."""
    code = {"$ref": "#/$defs/code"}
    schema = {"properties": {**fields(range(80)), "from": code, "to": code, "via": {"items": code}}}
    schema["$defs"] = {"code": {"oneOf": [{"const": f"c{i}"} for i in range(250)]}}
    return schema, lambda: {**record(range(80)), "from": "c1", "to": "c2", "via": [f"c{i}" for i in range(20)]}


def expressions():
    """Deleting a tag would make the outer expression match twice."""
    def operator(tag):
        operands = {"op": {"const": tag}, "l": {"$ref": "#"}, "r": {"$ref": "#"}}
        return {"type": "object", "required": list(operands), "properties": operands, "additionalProperties": False}

    schema = {"oneOf": [*(operator(f"o{i}") for i in range(150)), {"type": "integer"}]}
    return schema, lambda: {"op": "o1", "l": 1, "r": {"op": "o2", "l": 2, "r": rng.randrange(99)}}


def long_lists():
    line = {"properties": fields(range(8)), "additionalProperties": False, "unevaluatedProperties": False}
    schema = {"properties": {**fields(range(170)), "lines": {"items": line, "maxItems": 1000}}}
    return schema, lambda: {**record(range(170)), "lines": [record(range(8)) for _ in range(50)]}


def empty_arrays():
    """The object has goals that no change earns, and they mustn't let each item through the screen."""
    lists = {name: {"items": item, "maxItems": 5, "uniqueItems": True} for name, item in fields(range(120)).items()}
    schema = {"properties": lists, "maxProperties": 500, "propertyNames": {"maxLength": 30}}
    return schema, lambda: {name: [] for name in lists if rng.random() < 0.9}


def empty_code_lists():
    """Each of the arrays has 250 items to try."""
    schema, document = codes()
    lists = {f"via{i}": schema["properties"]["via"] for i in range(10)}
    schema["properties"].update(lists)
    schema["patternProperties"] = {"^via": {"maxItems": 50}}
    return schema, lambda: {**document(), "via": [], **dict.fromkeys(lists, [])}


UNFILLED = {
    wide: 270, restated: 628, overlapping: 1180, kinds: 272, conditions: 306, codes: 368, expressions: 0, long_lists: 267,
    empty_arrays: 484, empty_code_lists: 120,
}

with driver.built(is_optimized=True) as package:
    for shape, unfilled in UNFILLED.items():
        schema, document = shape()
        documents = [document() for _ in range(STARTERS)]
        start = time.monotonic()
        answer = package.suggest(schema, documents, SECONDS_ALLOWED)
        counts = ", ".join(f"{len(answer[key])} {key}" for key in ("goals", "suggestions", "unfilled"))
        print(f"{shape.__name__}: {counts}, in {time.monotonic() - start:.1f} s.")
        assert len(answer["goals"]) >= 1000 and len(answer["unfilled"]) == unfilled
        assert all(is_valid for is_valid, _ in answer["evaluations"])
