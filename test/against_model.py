#!/usr/bin/env python3
"""Compares verdicts, credit and reports with a plain model, on random schemas and documents. It needs
only Python's standard library, so it's never skipped."""
import json

import cases
import model


def check_document(root, value, is_valid, earned):
    verdict, expected = model.evaluate(root, cases.ROOT, value)
    assert is_valid == verdict, "the verdict differs"
    assert earned == expected, f"expected {sorted(expected)}"


def check_report(answer):
    earned = [set(goals) for _, goals in answer["evaluations"]]
    everything = set().union(*earned)
    assert len(set(answer["goals"])) == len(answer["goals"]), "a goal is listed twice"
    assert everything <= set(answer["goals"]), "a goal that was earned isn't listed"
    assert set(answer["covered"]) == everything
    assert set(answer["uncovered"]) == set(answer["goals"]) - everything
    kept = [index for index, _ in answer["keep"]]
    assert set().union(*(earned[index] for index in kept)) == everything, "the keepers miss a goal"
    for index, needed_for in answer["keep"]:
        others = set().union(*(earned[other] for other in kept if other != index))
        assert needed_for and set(needed_for) == earned[index] - others, "a keeper is spare"


kinds = set()
for files, values, answer in cases.answered_cases():
    root = model.read(files, "main")
    try:
        for value, (is_valid, earned) in zip(values, answer["evaluations"], strict=True):
            kinds |= {goal.split(" ")[1] for goal in earned}
            check_document(root, value, is_valid, set(earned))
        check_report(answer)
    except AssertionError:
        print(f"schema: {json.dumps(files)}\nlast document: {json.dumps(value)}\nearned: {earned}")
        raise
assert len(kinds) == 10, f"the random documents only earned {sorted(kinds)}"
