#!/usr/bin/env python3
"""Compares the package with Python's jsonschema and re, and with a plain model of the rules of
credit, on random schemas and documents. To try more, pass a seed and a number of schemas."""
import copy
import json
import os
import random
import re
import subprocess
import sys
import tempfile

try:
    from jsonschema import Draft202012Validator as Validator
except ImportError:
    with open(os.environ["SKIP_FILE"], "w") as file:
        file.write("Python's jsonschema isn't installed")
    sys.exit()

seed, case_count = map(int, sys.argv[1:]) if sys.argv[1:] else (1, 1500)
rng = random.Random(seed)

# Random input. There are few names and numbers, so that schemas and documents often meet.

NAMES = ["a", "b", "c"]
SCALARS = [None, True, 0, 1, 2, 3, 1.5, "", "a", "ab", "abc"]
TYPES = ["null", "boolean", "integer", "number", "string", "array", "object"]
LIMITS = ["minimum", "maximum", "exclusiveMinimum", "exclusiveMaximum"]
LEFTOVERS = ["unevaluatedItems", "unevaluatedProperties"]
SIZES = {"Length": str, "Items": list, "Properties": dict}


def some(items, most=2):
    return rng.sample(items, rng.randint(1, most))


def random_value(depth=2):
    shape = rng.random() if depth else 1
    if shape < 0.35:
        return {name: random_value(depth - 1) for name in NAMES if rng.random() < 0.5}
    if shape < 0.55:
        return [random_value(depth - 1) for _ in range(rng.randint(0, 3))]
    return rng.choice(SCALARS)


def random_schema(depth, references, has_leftovers):
    """`references` has those that can be used here without making an endless loop."""
    if rng.random() < 0.08:
        return rng.random() < 0.5

    def same():
        return random_schema(depth - 1, references, has_leftovers)

    def inner():
        return random_schema(depth - 1, ["#", "#/$defs/x", "#/$defs/y"], has_leftovers)

    def tagged():
        return {"properties": {"a": {"const": rng.choice([0, 1, 2])}, "b": inner()}}

    def closed():
        """Parts that evaluate different fields or items, beside a rule for those left over."""
        def part():
            if rng.random() < 0.2:
                return same()
            if keyword == "unevaluatedProperties":
                return {"properties": {name: inner() for name in some(NAMES)}}
            return rng.choice([{"prefixItems": [inner() for _ in some([1, 2])]}, {"contains": inner()}])

        keyword = rng.choice(LEFTOVERS)
        parts = rng.choice([
            {rng.choice(["allOf", "anyOf", "oneOf"]): [part(), part()]},
            {key: part() for key in ["if", *some(["then", "else", "not"])]},
            {"dependentSchemas": {"a": part()}},
        ])
        return {**parts, keyword: rng.choice([False, inner()])}

    makers = [
        lambda: {"type": rng.choice([rng.choice(TYPES), some(TYPES, 4)])},
        lambda: {"type": "object", "required": some(NAMES)},
        lambda: rng.choice([{"enum": some(SCALARS, 4)}, {"const": random_value(1)}]),
        lambda: {rng.choice(LIMITS): rng.randint(0, 3)},
        lambda: {rng.choice(["min", "max"]) + rng.choice(list(SIZES)): rng.randint(0, 2)},
        lambda: rng.choice([{"multipleOf": 2}, {"pattern": "b$"}, {"uniqueItems": True}]),
        lambda: rng.choice([{"required": some(NAMES)}, {"dependentRequired": {"a": ["b", "c"]}}]),
    ]
    if references:
        makers += 2 * [lambda: {"$ref": rng.choice(references)}]
    if depth:
        makers += 2 * [
            lambda: {"properties": {name: inner() for name in some(NAMES)}},
            lambda: {rng.choice(["additionalProperties", "propertyNames", "items"]): inner()},
            lambda: rng.choice([{"patternProperties": {"[ab]": inner()}}, {"prefixItems": [inner()]}]),
            lambda: {"contains": inner(), **rng.choice([{}, {"minContains": 2}, {"maxContains": 1}])},
            lambda: {rng.choice(["allOf", "anyOf", "oneOf"]): [same() for _ in range(rng.randint(1, 3))]},
            lambda: {rng.choice(["anyOf", "oneOf"]): [rng.choice([same, tagged])(), tagged()]},
            lambda: rng.choice([{"not": same()}, {"dependentSchemas": {"a": same()}}]),
            lambda: {"if": same(), **{key: same() for key in ["then", "else"] if rng.random() < 0.7}},
        ]
    if depth and has_leftovers:
        makers += 8 * [lambda: {rng.choice(LEFTOVERS): rng.choice([False, inner()])}]
        makers += 8 * [closed]
    return {key: value for make in some(makers, 3) for key, value in make().items()}


def random_root(has_leftovers):
    root = random_schema(3, ["#/$defs/x", "#/$defs/y"], has_leftovers)
    definitions = {
        "x": random_schema(2, ["#/$defs/y"], has_leftovers),
        "y": random_schema(1, [], has_leftovers),
    }
    return {**root, "$defs": definitions} if isinstance(root, dict) else {"allOf": [root]}


def random_pattern(depth=2):
    """Python's re can backtrack for minutes on six characters. That's common with more depth, and
    even at this one it stalls seed 13."""
    def term():
        if rng.random() < 0.2:
            assertions = ["^", "$", r"\b", "(?<=a[ab])", "(?<!ab|1b)", "(?<=(a|b){2})"]
            return rng.choice(assertions + [f"(?{sign}{random_pattern(0)})" for sign in "=!"])
        atoms = ["a", "b", ".", "[^a]", "[a-b1]", r"\d", r"\W", r"\s"]
        atom = f"({random_pattern(depth - 1)})" if depth and rng.random() < 0.3 else rng.choice(atoms)
        return atom + rng.choice(["", "", "", "*", "+", "?", "*?", "{2}", "{0,2}", "{2,}"])

    return "|".join("".join(term() for _ in range(rng.randint(0, 3))) for _ in some([1, 2]))


# The model. It takes every verdict from jsonschema, and only works out what each one rests on.

def locate(root, path):
    for step in path.split("/")[1:]:
        root = root[int(step) if isinstance(root, list) else step]
    return root


def accepts(root, path, value):
    return Validator(root).evolve(schema=locate(root, path)).is_valid(value)


def applied_in_place(root, path, value):
    """Yields each subschema that has to accept the value itself."""
    node = locate(root, path)
    if "$ref" in node:
        yield node["$ref"]
    yield from (f"{path}/allOf/{i}" for i in range(len(node.get("allOf", []))))
    if "if" in node:
        branch = "then" if accepts(root, f"{path}/if", value) else "else"
        if branch in node:
            yield f"{path}/{branch}"
    for name in value if isinstance(value, dict) else []:
        if name in node.get("dependentSchemas", {}):
            yield f"{path}/dependentSchemas/{name}"


def applied_inside(root, path, value):
    """Yields each subschema that has to accept a field or an item, with its name or index."""
    node = locate(root, path)
    for name in value if isinstance(value, dict) else []:
        steps = [f"properties/{name}"] if name in node.get("properties", {}) else []
        steps += [f"patternProperties/{p}" for p in node.get("patternProperties", {}) if re.search(p, name)]
        if not steps and "additionalProperties" in node:
            steps = ["additionalProperties"]
        yield from ((f"{path}/{step}", name) for step in steps)
    for index in range(len(value)) if isinstance(value, list) else []:
        if index < len(node.get("prefixItems", [])):
            yield f"{path}/prefixItems/{index}", index
        elif "items" in node:
            yield f"{path}/items", index


def keys_of(value):
    """Returns a value's names or indexes, and the keyword for those that are left over."""
    if isinstance(value, dict):
        return set(value), "unevaluatedProperties"
    return set(range(len(value)) if isinstance(value, list) else []), "unevaluatedItems"


def evaluated(root, path, value, is_owner=False):
    """Returns the names or indexes that aren't left over. A subschema whose failure is a fault
    already still evaluates them, and so do all the alternatives if none matches (NOTES.md)."""
    node = locate(root, path)
    keys, keyword = keys_of(value)
    if isinstance(node, bool):
        return set()
    if keyword in node and not is_owner:
        return keys
    found = {key for _, key in applied_inside(root, path, value)}
    if "contains" in node and isinstance(value, list):
        found |= {index for index in keys if accepts(root, f"{path}/contains", value[index])}
    in_force = list(applied_in_place(root, path, value))
    if "if" in node and accepts(root, f"{path}/if", value):
        in_force.append(f"{path}/if")
    for keyword in {"anyOf", "oneOf"} & set(node):
        options, matched = alternatives(root, path, keyword, value)
        in_force += matched or options
    return found.union(*(evaluated(root, subschema, value) for subschema in in_force))


def applied(root, path, value):
    """Yields each subschema that has to accept, with the value that it's applied to."""
    node = locate(root, path)
    yield from ((subschema, value) for subschema in applied_in_place(root, path, value))
    yield from ((subschema, value[key]) for subschema, key in applied_inside(root, path, value))
    if "propertyNames" in node and isinstance(value, dict):
        yield from ((f"{path}/propertyNames", name) for name in value)
    keys, keyword = keys_of(value)
    if keyword in node:
        yield from ((f"{path}/{keyword}", value[key]) for key in keys - evaluated(root, path, value, True))


def alternatives(root, path, keyword, value):
    paths = [f"{path}/{keyword}/{i}" for i in range(len(locate(root, path)[keyword]))]
    return paths, [option for option in paths if accepts(root, option, value)]


def contained(root, path, value):
    return [item for item in value if accepts(root, f"{path}/contains", item)]


def is_number(value):
    return type(value) in (int, float)


def credit(root, path, value):
    """Yields the goals that a valid value earns."""
    node = locate(root, path)
    if node is True:
        return
    for subschema, inner in applied(root, path, value):
        yield from credit(root, subschema, inner)
    for keyword, setting in node.items():
        here = f"{path}/{keyword}"
        if keyword in ("anyOf", "oneOf"):
            _, matched = alternatives(root, path, keyword, value)
            if len(matched) == 1:
                yield f"{matched[0]} chosen"
                yield from credit(root, matched[0], value)
        elif keyword in ("type", "enum") and isinstance(setting, list) and len(setting) > 1:
            matched = [i for i, x in enumerate(setting) if Validator({keyword: [x]}).is_valid(value)]
            if len(matched) == 1:
                yield f"{here}/{matched[0]} chosen"
        elif keyword == "if" and ("then" in node or "else" in node):
            is_met = accepts(root, here, value)
            yield f"{here} {'met' if is_met else 'unmet'}"
            yield from credit(root, here, value) if is_met else []
        elif keyword == "dependentSchemas" and isinstance(value, dict):
            yield from (f"{here}/{name} {'met' if name in value else 'unmet'}" for name in setting)
        elif keyword == "properties" and isinstance(value, dict):
            for name in set(setting) - set(node.get("required", [])):
                yield f"{here}/{name} {'present' if name in value else 'absent'}"
        elif keyword == "contains" and isinstance(value, list):
            matched = contained(root, path, value)
            for item in matched if len(matched) == node.get("minContains", 1) else []:
                yield from credit(root, here, item)
        elif keyword.endswith("Contains"):
            if isinstance(value, list) and len(contained(root, path, value)) == setting:
                yield f"{here} reached"
        elif keyword in ("minimum", "maximum") and is_number(value) and value == setting:
            yield f"{here} reached"
        elif keyword[:3] in ("min", "max") and isinstance(value, SIZES.get(keyword[3:], ())):
            if len(value) == setting:
                yield f"{here} reached"


def faults(root, path, value):
    """Yields each thing that's wrong with a value, as the set of constraints it can be put down to."""
    node = locate(root, path)
    if isinstance(node, bool):
        yield from [] if node else [{f"{path} broken"}]
        return
    for subschema, inner in applied(root, path, value):
        yield from faults(root, subschema, inner)
    simple = ["type", "enum", "const", "multipleOf", "pattern", "uniqueItems", *LIMITS]
    for keyword, setting in node.items():
        here = f"{path}/{keyword}"
        if keyword in ("anyOf", "oneOf"):
            options, matched = alternatives(root, path, keyword, value)
            if not matched:
                yield set().union(*(common_reasons(root, option, value) for option in options))
            elif keyword == "oneOf" and len(matched) > 1:
                yield {f"{here} overlap"}
        elif keyword == "not" and accepts(root, here, value):
            yield {f"{here} broken"}
        elif keyword == "required" and isinstance(value, dict):
            yield from ({f"{here}/{i} broken"} for i, name in enumerate(setting) if name not in value)
        elif keyword == "dependentRequired" and isinstance(value, dict) and "a" in value:
            yield from ({f"{here}/a/{i} broken"} for i, name in enumerate(setting["a"]) if name not in value)
        elif keyword == "contains" and isinstance(value, list):
            count = len(contained(root, path, value))
            if count < node.get("minContains", 1):
                yield {f"{path}/minContains broken" if "minContains" in node else f"{here} broken"}
            if count > node.get("maxContains", count):
                yield {f"{path}/maxContains broken"}
        elif (keyword in simple or keyword[:3] in ("min", "max")) and not Validator({keyword: setting}).is_valid(value):
            is_at_limit = keyword in LIMITS and value == setting
            yield {f"{here} broken"} | ({f"{here} broken_at_limit"} if is_at_limit else set())


def common_reasons(root, path, value):
    return set.intersection(*faults(root, path, value))


def lifted(root, goal):
    """Returns the schema without the constraint that a goal is about."""
    root = copy.deepcopy(root)
    path, kind = goal.split(" ")
    parent_path, key = path.rsplit("/", 1)
    parent = locate(root, parent_path)
    if isinstance(parent, list):
        key = int(key)
    if kind == "overlap":
        parent["allOf"] = parent.get("allOf", []) + [{"anyOf": parent.pop(key)}]
    elif kind == "broken_at_limit":
        parent["allOf"] = parent.get("allOf", []) + [{key.replace("exclusiveM", "m"): parent.pop(key)}]
    elif key in ("contains", "minContains"):
        parent["minContains"] = 0
    elif parent[key] is False and key != "not":
        parent[key] = True
    else:
        del parent[key]
    return root


# The comparisons.

def check_document(root, value, is_valid, earned):
    assert is_valid == accepts(root, "#", value), "the verdict differs"
    if is_valid:
        expected = {"# accepted", *credit(root, "#", value)}
    else:
        expected = {goal for goal in common_reasons(root, "#", value) if accepts(lifted(root, goal), "#", value)}
    assert earned == expected, f"expected {sorted(expected)}"


def check_report(answer):
    earned = [set(goals) for _, goals in answer["evaluations"]]
    everything = set().union(*earned)
    assert len(set(answer["goals"])) == len(answer["goals"]), "a goal is listed twice"
    assert everything <= set(answer["goals"]), "a goal that was earned isn't listed"
    assert set(answer["covered"]) == everything
    assert set(answer["uncovered"]) == set(answer["goals"]) - everything
    kept = [index for index, _ in answer["keep"]]
    assert set().union(*(earned[index] for index in kept)) == everything, "the keepers miss a goal"
    for index, needed_for in answer["keep"]:
        others = set().union(*(earned[other] for other in kept if other != index))
        assert needed_for and set(needed_for) == earned[index] - others, "a keeper is spare"


def run_package(cases):
    with tempfile.TemporaryDirectory() as work:
        subprocess.run(["stet", "build", "tools/driver/main.stet", "--dev", "-o", f"{work}/driver"], check=True)
        with open(f"{work}/cases", "w") as file:
            for root, values in cases:
                print(json.dumps({"schema": json.dumps(root), "documents": list(map(json.dumps, values))}), file=file)
        output = subprocess.run([f"{work}/driver", f"{work}/cases"], check=True, stdout=subprocess.PIPE).stdout
    return [json.loads(line) for line in output.splitlines()]


cases = []
for number in range(case_count):
    cases.append((random_root(has_leftovers=number % 4 == 0), [random_value() for _ in range(30)]))
    texts = ["".join(rng.choices("aab1 ", k=rng.randint(0, 6))) for _ in range(10)]
    cases.append(({"pattern": rng.choice(["{}", "^({})$"]).format(random_pattern())}, texts))

kinds = set()
for (root, values), answer in zip(cases, run_package(cases), strict=True):
    try:
        for value, (is_valid, earned) in zip(values, answer["evaluations"], strict=True):
            kinds |= {goal.split(" ")[1] for goal in earned}
            check_document(root, value, is_valid, set(earned))
        check_report(answer)
    except AssertionError:
        print(f"schema: {json.dumps(root)}\nlast document: {json.dumps(value)}\nearned: {earned}")
        raise
assert len(kinds) == 10, f"the random documents only earned {sorted(kinds)}"
