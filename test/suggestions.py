#!/usr/bin/env python3
"""Asks for suggestions on random schemas, and checks each answer with the plain models."""
import json

import cases
import change_model
import model
from cases import ROOT, rng
from driver import Case


def add_hints(node):
    """Gives some of a schema's subschemas examples or a default, which they may well reject."""
    for item in node if isinstance(node, list) else []:
        add_hints(item)
    if not isinstance(node, dict):
        return
    for keyword, setting in node.items():
        if keyword not in model.DATA:
            add_hints(list(setting.values()) if keyword in model.BY_NAME else setting)
    if rng.random() < 0.2:
        node.update(rng.choice([{"default": cases.random_value()}, {"examples": [cases.random_value(), 2]}]))


def random_case():
    files = cases.random_files()
    add_hints(list(files.values()))
    starters = [cases.random_value(3) for _ in range(8)]
    return Case(files, [value for value in starters if rng.random() < 0.4], starters)


def empty_array_case():
    """The schema has a subschema for items, at the top or in a field, and the starters have none."""
    files = cases.random_files()
    top = files["main"]
    style = cases.Style(next((draft for draft, uri in cases.DRAFTS.items() if uri == top.get("$schema")), None), ["#"], False)
    items = {"items": {"allOf": [cases.random_schema(2, ["#"], style)], "default": cases.random_value()}}
    top.setdefault(rng.choice(["allOf", "allOf", "anyOf"]), []).append({**items, "additionalProperties": items})
    starters = [[], {"a": []}, {**{name: cases.random_value() for name in cases.some(cases.NAMES)}, "b": []}, [[], []]]
    return Case(files, [], rng.sample(starters, len(starters)))


def second_turn_case():
    """With an item in b, the first starter fails the alternative that has a subschema for it, in a random
    way. The second starter matches that alternative alone."""
    def starter(*names):
        return {**{name: rng.choice(cases.SCALARS) for name in names if name == "a" or rng.random() < 0.5}, "b": []}

    while True:
        obstacle = cases.random_schema(2, [], cases.Style(2020, [], has_leftovers=True))
        items = {"properties": {"b": {"items": {"default": "", "maxLength": 2}}}}
        with_a = {"required": ["a"], "properties": {"b": {"type": "array"}}}
        files = {"main": {"anyOf": [with_a, {"allOf": [items, obstacle]}]}}
        root, starters = model.read(files, "main"), [starter("a", "c"), starter("c")]
        matches = [model.accepts(root, f"{ROOT}/anyOf/1", {**value, "b": [""]}) for value in starters]
        if matches == [False, True] and model.accepts(root, ROOT, starters[1]):
            return Case(files, [], starters)


def outside(value, pointers, here=""):
    """Returns a value's parts, in order, apart from those at these places."""
    if here in pointers:
        return []
    if not isinstance(value, (dict, list)):
        return [(here, repr(value))]
    inner = value.items() if isinstance(value, dict) else enumerate(value)
    return [(here, type(value))] + [part for key, item in inner for part in outside(item, pointers, f"{here}/{key}")]


def check_suggestions(root, starters, answer):
    uncovered = set(answer["uncovered"])
    values = [json.loads(made["text"]) for made in answer["suggestions"]]
    judged = [model.evaluate(root, ROOT, value) for value in values]
    for made, value, (is_valid, earned) in zip(answer["suggestions"], values, judged):
        others = set().union(*(goals for _, goals in judged if goals is not earned))
        starter = json.loads(made["starter"])
        assert made["is_valid"] == is_valid, f"the verdict of {made} differs"
        assert made["needed_for"] and set(made["needed_for"]) == earned & uncovered - others, f"{made} is spare"
        assert starter in starters and model.accepts(root, ROOT, starter), f"{made} has no valid starter"
        assert outside(value, made["changed"]) == outside(starter, made["changed"]), f"{made} differs elsewhere"
    filled = set().union(*(earned for _, earned in judged))
    assert answer["unfilled"] == [goal for goal in answer["uncovered"] if goal not in filled]


def earns(root, value, goal):
    """Most documents can be ruled out by their verdict, which is much quicker to find."""
    needs_valid = not goal.endswith((" broken", " broken_at_limit"))
    return model.accepts(root, ROOT, value) == needs_valid and goal in model.evaluate(root, ROOT, value)[1]


def check_changes(root, document, unfilled):
    """Checks a document that has had its turn."""
    assert not model.evaluate(root, ROOT, document)[1] & unfilled, f"{json.dumps(document)} earns an unfilled goal as it is"
    for goal, changed in change_model.changed_documents(root, ROOT, document):
        assert goal not in unfilled or not earns(root, changed, goal), f"{json.dumps(changed)} earns {goal}"
    for _, grown in change_model.grown_documents(root, ROOT, document):
        missed = model.evaluate(root, ROOT, grown)[1] & unfilled
        assert not missed, f"{json.dumps(grown)} earns {missed}"


def check_unfilled(root, starters, answer):
    """A valid suggestion has had its turn too."""
    for document in starters + [json.loads(made["text"]) for made in answer["suggestions"]]:
        if model.accepts(root, ROOT, document):
            check_changes(root, document, set(answer["unfilled"]))


def check_first_grown(root, starters, answer):
    """The first valid document with an item for a subschema has had its turn. The table leaves a choice
    of values and places, so this takes those that are sure to be first."""
    first = next((starter for starter in starters if model.accepts(root, ROOT, starter)), None)
    if json.dumps(first).count("[]") != 1:
        return
    for subschema, grown in change_model.grown_documents(root, ROOT, first):
        node = model.locate(root, subschema)
        is_clear = isinstance(node, bool) or (len(change_model.made(node)) == 1 and "default" in node)
        if is_clear and model.accepts(root, ROOT, grown):
            check_changes(root, grown, set(answer["unfilled"]))


asked = [random_case() for _ in range(cases.case_count)]
asked += [empty_array_case() for _ in range(cases.case_count // 3)]
second_turns = [second_turn_case() for _ in range(cases.case_count // 6)]
asked += second_turns
kinds = set()
for case, answer in cases.answered(asked):
    files, values, starters = case
    root = model.read(files, "main")
    try:
        check_suggestions(root, starters, answer)
        check_unfilled(root, starters, answer)
        check_first_grown(root, starters, answer)
        if any(case is other for other in second_turns):
            check_changes(root, {**starters[1], "b": [""]}, set(answer["unfilled"]))
    except AssertionError:
        print(f"schema: {json.dumps(files)}\nsurvey: {json.dumps(values)}\nstarters: {json.dumps(starters)}")
        raise
    kinds |= {goal.split(" ")[1] for made in answer["suggestions"] if made["changed"] for goal in made["needed_for"]}
assert len(kinds) == 10, f"the changes only filled {sorted(kinds)}"
