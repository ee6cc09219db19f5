#!/usr/bin/env python3
"""Compares verdicts with Python's jsonschema, in case the package and its model misread the standard
in the same way. The cases are those of against_model.py."""
import json
import os
import sys

import cases

try:
    from jsonschema import Draft202012Validator as Validator
except ImportError:
    with open(os.environ["SKIP_FILE"], "w") as file:
        file.write("Python's jsonschema isn't installed")
    sys.exit()

for root, values, answer in cases.answered_cases():
    for value, (is_valid, _) in zip(values, answer["evaluations"], strict=True):
        assert is_valid == Validator(root).is_valid(value), f"{json.dumps(root)} differs on {json.dumps(value)}"
