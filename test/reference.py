#!/usr/bin/env python3
"""Compares verdicts with Python's jsonschema, in case the package and its model misread the standard
in the same way. The cases are those of against_model.py."""
import json
import os
import re
import sys

import cases
import model

try:
    from jsonschema.validators import validator_for
    from referencing import Registry, Resource
except ImportError:
    with open(os.environ["SKIP_FILE"], "w") as file:
        file.write("Python's jsonschema isn't installed, or is older than 4.18")
    sys.exit()


def is_beyond_jsonschema(files):
    """Picks out what jsonschema 4.26 can't judge. Those schemas are only compared with the model."""
    drafts = {top.get("$schema") for top in files.values()}
    text = json.dumps(files)
    if None in drafts:
        return True  # It has no dialect with both the old and the new spellings.
    if "unevaluated" in text and cases.DRAFTS[2019] in drafts:
        return True  # It lets `contains` evaluate items there, and doesn't let `additionalProperties`.
    if "unevaluated" in text and cases.DRAFTS[2020] in drafts and len(drafts) > 1:
        return True  # It reads the older files as 2020-12 to find what they evaluate.
    # It takes the length of true or false, if there's an additionalItems beside it.
    return drafts != {cases.DRAFTS[2020]} and re.search(r'"items": (true|false)', text) and "additionalItems" in text


def resource(top):
    """jsonschema lets the draft of the file that it came from decide whether a $ref at the top of
    another hides what's beside it. So the top's keywords are moved into an allOf."""
    kept = {keyword: top[keyword] for keyword in ("$schema", "$defs") if keyword in top}
    return Resource.from_contents({**kept, "allOf": [{key: top[key] for key in top if key not in kept}]})


compared = set()
for files, values, answer in cases.answered_cases():
    files = model.declaring(files, "main")  # jsonschema would use the draft of the file that it came from.
    if is_beyond_jsonschema(files):
        continue
    compared.add((files["main"]["$schema"], len(files) > 1))
    registry = Registry().with_resources((name, resource(top)) for name, top in files.items())
    validator = validator_for(files["main"])({"$ref": cases.ROOT}, registry=registry)
    for value, (is_valid, _) in zip(values, answer["evaluations"], strict=True):
        assert is_valid == validator.is_valid(value), f"{json.dumps(files)} differs on {json.dumps(value)}"
assert len(compared) == 2 * len(cases.DRAFTS), f"only {sorted(compared)} were compared"
