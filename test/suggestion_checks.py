"""Checks the package's suggestions with the plain models. Each suggestions_*.py has its own kind of case."""
import json
import multiprocessing

import cases
import change_model
import model
from cases import ROOT


def outside(value, pointers, here=""):
    """Returns a value's parts, in order, apart from those at these places."""
    if here in pointers:
        return []
    if not isinstance(value, (dict, list)):
        return [(here, repr(value))]
    inner = value.items() if isinstance(value, dict) else enumerate(value)
    return [(here, type(value))] + [part for key, item in inner for part in outside(item, pointers, f"{here}/{key}")]


def check_suggestions(root, starters, answer):
    uncovered = set(answer["uncovered"])
    values = [json.loads(made["text"]) for made in answer["suggestions"]]
    judged = [model.evaluate(root, ROOT, value) for value in values]
    for made, value, (is_valid, earned) in zip(answer["suggestions"], values, judged):
        others = set().union(*(goals for _, goals in judged if goals is not earned))
        starter = json.loads(made["starter"])
        assert made["is_valid"] == is_valid, f"the verdict of {made} differs"
        assert made["needed_for"] and set(made["needed_for"]) == earned & uncovered - others, f"{made} is spare"
        assert starter in starters and model.accepts(root, ROOT, starter), f"{made} has no valid starter"
        assert outside(value, made["changed"]) == outside(starter, made["changed"]), f"{made} differs elsewhere"
    filled = set().union(*(earned for _, earned in judged))
    assert answer["unfilled"] == [goal for goal in answer["uncovered"] if goal not in filled]


def earns(root, value, goal):
    """Most documents can be ruled out by their verdict, which is much quicker to find."""
    needs_valid = not goal.endswith((" broken", " broken_at_limit"))
    return model.accepts(root, ROOT, value) == needs_valid and goal in model.evaluate(root, ROOT, value)[1]


def check_changes(root, document, unfilled):
    """Checks a document that has had its turn."""
    assert not model.evaluate(root, ROOT, document)[1] & unfilled, f"{json.dumps(document)} earns an unfilled goal as it is"
    for goal, changed in change_model.changed_documents(root, ROOT, document):
        assert goal not in unfilled or not earns(root, changed, goal), f"{json.dumps(changed)} earns {goal}"
    for _, grown in change_model.grown_documents(root, ROOT, document):
        missed = model.evaluate(root, ROOT, grown)[1] & unfilled
        assert not missed, f"{json.dumps(grown)} earns {missed}"


def check_unfilled(root, starters, answer):
    """A valid suggestion has had its turn too."""
    for document in starters + [json.loads(made["text"]) for made in answer["suggestions"]]:
        if model.accepts(root, ROOT, document):
            check_changes(root, document, set(answer["unfilled"]))


def check_first_grown(root, starters, answer):
    """The first valid document with an item for a subschema has had its turn. The table leaves a choice
    of values and places, so this takes those that are sure to be first."""
    first = next((starter for starter in starters if model.accepts(root, ROOT, starter)), None)
    if json.dumps(first).count("[]") != 1:
        return
    for subschema, grown in change_model.grown_documents(root, ROOT, first):
        node = model.locate(root, subschema)
        is_clear = isinstance(node, bool) or (len(change_model.made(node)) == 1 and "default" in node)
        if is_clear and model.accepts(root, ROOT, grown):
            check_changes(root, grown, set(answer["unfilled"]))


def check_answer(case, answer, checks):
    root = model.read(case.files, "main")
    try:
        for check in checks:
            check(root, case.starters, answer)
    except AssertionError:
        shown = f"schema: {json.dumps(case.files)}\nsurvey: {json.dumps(case.documents)}"
        print(f"{shown}\nstarters: {json.dumps(case.starters)}", flush=True)
        raise


def check_all(asked, *further_checks):
    """Puts each case to the package, and checks the answer. Returns all the answers."""
    answered = cases.answered(asked)
    checks = [check_suggestions, check_unfilled, check_first_grown, *further_checks]

    # The models take most of the time. More than two processes would slow the scripts that are timed.
    with multiprocessing.get_context("fork").Pool(2) as pool:
        pool.starmap(check_answer, [(case, answer, checks) for case, answer in answered], chunksize=20)
    return [answer for _, answer in answered]
