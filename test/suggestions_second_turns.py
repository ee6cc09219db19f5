#!/usr/bin/env python3
"""Checks that a starter which fails an alternative doesn't use up the turn of that alternative's items."""
import cases
import model
from cases import ROOT, rng
from driver import Case
from suggestion_checks import check_all, check_changes


def second_turn_case():
    """With an item in b, the first starter fails the alternative that has a subschema for it, in a random
    way. The second starter matches that alternative alone."""
    def starter(*names):
        return {**{name: rng.choice(cases.SCALARS) for name in names if name == "a" or rng.random() < 0.5}, "b": []}

    while True:
        obstacle = cases.random_schema(2, [], cases.Style(2020, [], has_leftovers=True))
        items = {"properties": {"b": {"items": {"default": "", "maxLength": 2}}}}
        with_a = {"required": ["a"], "properties": {"b": {"type": "array"}}}
        files = {"main": {"anyOf": [with_a, {"allOf": [items, obstacle]}]}}
        root, starters = model.read(files, "main"), [starter("a", "c"), starter("c")]
        matches = [model.accepts(root, f"{ROOT}/anyOf/1", {**value, "b": [""]}) for value in starters]
        if matches == [False, True] and model.accepts(root, ROOT, starters[1]):
            return Case(files, [], starters)


def check_second_turn(root, starters, answer):
    check_changes(root, {**starters[1], "b": [""]}, set(answer["unfilled"]))


check_all([second_turn_case() for _ in range(cases.case_count // 6)], check_second_turn)
