#!/usr/bin/env python3
"""Asks for suggestions from starters that have empty arrays, on random schemas."""
import cases
from cases import rng
from driver import Case
from suggestion_checks import check_all


def empty_array_case():
    """The schema has a subschema for items, at the top or in a field, and the starters have none."""
    files = cases.random_files()
    top = files["main"]
    style = cases.Style(next((draft for draft, uri in cases.DRAFTS.items() if uri == top.get("$schema")), None), ["#"], False)
    items = {"items": {"allOf": [cases.random_schema(2, ["#"], style)], "default": cases.random_value()}}
    top.setdefault(rng.choice(["allOf", "allOf", "anyOf"]), []).append({**items, "additionalProperties": items})
    starters = [[], {"a": []}, {**{name: cases.random_value() for name in cases.some(cases.NAMES)}, "b": []}, [[], []]]
    return Case(files, [], rng.sample(starters, len(starters)))


check_all([empty_array_case() for _ in range(cases.case_count // 3)])
