#!/usr/bin/env python3
"""Asks for suggestions on random schemas, and checks each answer with the plain models."""
import cases
import model
from cases import rng
from driver import Case
from suggestion_checks import check_all


def add_hints(node):
    """Gives some of a schema's subschemas examples or a default, which they may well reject."""
    for item in node if isinstance(node, list) else []:
        add_hints(item)
    if not isinstance(node, dict):
        return
    for keyword, setting in node.items():
        if keyword not in model.DATA:
            add_hints(list(setting.values()) if keyword in model.BY_NAME else setting)
    if rng.random() < 0.2:
        node.update(rng.choice([{"default": cases.random_value()}, {"examples": [cases.random_value(), 2]}]))


def random_case():
    files = cases.random_files()
    add_hints(list(files.values()))
    starters = [cases.random_value(3) for _ in range(8)]
    return Case(files, [value for value in starters if rng.random() < 0.4], starters)


answers = check_all([random_case() for _ in range(cases.case_count)])
changed = [made for answer in answers for made in answer["suggestions"] if made["changed"]]
kinds = {goal.split(" ")[1] for made in changed for goal in made["needed_for"]}
assert len(kinds) == 10, f"the changes only filled {sorted(kinds)}"
