"""Makes random schemas and documents, and runs the package on them. To try others, pass either script
that uses this a seed and a number of schemas."""
import json
import random
import subprocess
import sys
import tempfile

seed, case_count = map(int, sys.argv[1:]) if sys.argv[1:] else (1, 1500)
rng = random.Random(seed)

# There are few names and numbers, so that schemas and documents often meet.
NAMES = ["a", "b", "c"]
SCALARS = [None, True, 0, 1, 2, 3, 1.5, "", "a", "ab", "abc"]
TYPES = ["null", "boolean", "integer", "number", "string", "array", "object"]
LIMITS = ["minimum", "maximum", "exclusiveMinimum", "exclusiveMaximum"]
LEFTOVERS = ["unevaluatedItems", "unevaluatedProperties"]
SIZES = ["Length", "Items", "Properties"]


def some(items, most=2):
    return rng.sample(items, rng.randint(1, most))


def random_value(depth=2):
    shape = rng.random() if depth else 1
    if shape < 0.35:
        return {name: random_value(depth - 1) for name in NAMES if rng.random() < 0.5}
    if shape < 0.55:
        return [random_value(depth - 1) for _ in range(rng.randint(0, 3))]
    return rng.choice(SCALARS)


def random_schema(depth, references, has_leftovers):
    """`references` has those that can be used here without making an endless loop."""
    if rng.random() < 0.08:
        return rng.random() < 0.5

    def same():
        return random_schema(depth - 1, references, has_leftovers)

    def inner():
        return random_schema(depth - 1, ["#", "#/$defs/x", "#/$defs/y"], has_leftovers)

    def tagged():
        return {"properties": {"a": {"const": rng.choice([0, 1, 2])}, "b": inner()}}

    def closed():
        """Parts that evaluate different fields or items, beside a rule for those left over."""
        def part():
            if rng.random() < 0.2:
                return same()
            if keyword == "unevaluatedProperties":
                return {"properties": {name: inner() for name in some(NAMES)}}
            return rng.choice([{"prefixItems": [inner() for _ in some([1, 2])]}, {"contains": inner()}])

        keyword = rng.choice(LEFTOVERS)
        parts = rng.choice([
            {rng.choice(["allOf", "anyOf", "oneOf"]): [part(), part()]},
            {key: part() for key in ["if", *some(["then", "else", "not"])]},
            {"dependentSchemas": {"a": part()}},
        ])
        return {**parts, keyword: rng.choice([False, inner()])}

    makers = [
        lambda: {"type": rng.choice([rng.choice(TYPES), some(TYPES, 4)])},
        lambda: {"type": "object", "required": some(NAMES)},
        lambda: rng.choice([{"enum": some(SCALARS, 4)}, {"const": random_value(1)}]),
        lambda: {rng.choice(LIMITS): rng.randint(0, 3)},
        lambda: {rng.choice(["min", "max"]) + rng.choice(SIZES): rng.randint(0, 2)},
        lambda: rng.choice([{"multipleOf": 2}, {"pattern": "b$"}, {"uniqueItems": True}]),
        lambda: rng.choice([{"required": some(NAMES)}, {"dependentRequired": {"a": ["b", "c"]}}]),
    ]
    if references:
        makers += 2 * [lambda: {"$ref": rng.choice(references)}]
    if depth:
        makers += 2 * [
            lambda: {"properties": {name: inner() for name in some(NAMES)}},
            lambda: {rng.choice(["additionalProperties", "propertyNames", "items"]): inner()},
            lambda: rng.choice([{"patternProperties": {"[ab]": inner()}}, {"prefixItems": [inner()]}]),
            lambda: {"contains": inner(), **rng.choice([{}, {"minContains": 2}, {"maxContains": 1}])},
            lambda: {rng.choice(["allOf", "anyOf", "oneOf"]): [same() for _ in range(rng.randint(1, 3))]},
            lambda: {rng.choice(["anyOf", "oneOf"]): [rng.choice([same, tagged])(), tagged()]},
            lambda: rng.choice([{"not": same()}, {"dependentSchemas": {"a": same()}}]),
            lambda: {"if": same(), **{key: same() for key in ["then", "else"] if rng.random() < 0.7}},
        ]
    if depth and has_leftovers:
        makers += 8 * [lambda: {rng.choice(LEFTOVERS): rng.choice([False, inner()])}]
        makers += 8 * [closed]
    return {key: value for make in some(makers, 3) for key, value in make().items()}


def random_root(has_leftovers):
    root = random_schema(3, ["#/$defs/x", "#/$defs/y"], has_leftovers)
    definitions = {
        "x": random_schema(2, ["#/$defs/y"], has_leftovers),
        "y": random_schema(1, [], has_leftovers),
    }
    return {**root, "$defs": definitions} if isinstance(root, dict) else {"allOf": [root]}


def random_pattern(depth=2):
    """Python's re can backtrack for minutes on six characters. That's common with more depth, and
    even at this one it stalls seed 13."""
    def term():
        if rng.random() < 0.2:
            assertions = ["^", "$", r"\b", "(?<=a[ab])", "(?<!ab|1b)", "(?<=(a|b){2})"]
            return rng.choice(assertions + [f"(?{sign}{random_pattern(0)})" for sign in "=!"])
        atoms = ["a", "b", ".", "[^a]", "[a-b1]", r"\d", r"\W", r"\s"]
        atom = f"({random_pattern(depth - 1)})" if depth and rng.random() < 0.3 else rng.choice(atoms)
        return atom + rng.choice(["", "", "", "*", "+", "?", "*?", "{2}", "{0,2}", "{2,}"])

    return "|".join("".join(term() for _ in range(rng.randint(0, 3))) for _ in some([1, 2]))


def run_package(cases):
    with tempfile.TemporaryDirectory() as work:
        subprocess.run(["stet", "build", "tools/driver/main.stet", "--dev", "-o", f"{work}/driver"], check=True)
        with open(f"{work}/cases", "w") as file:
            for root, values in cases:
                print(json.dumps({"schema": json.dumps(root), "documents": list(map(json.dumps, values))}), file=file)
        output = subprocess.run([f"{work}/driver", f"{work}/cases"], check=True, stdout=subprocess.PIPE).stdout
    return [json.loads(line) for line in output.splitlines()]


def answered_cases():
    """Returns each schema and its documents, with the package's answer."""
    cases = []
    for number in range(case_count):
        cases.append((random_root(has_leftovers=number % 4 == 0), [random_value() for _ in range(30)]))
        texts = ["".join(rng.choices("aab1 ", k=rng.randint(0, 6))) for _ in range(10)]
        cases.append(({"pattern": rng.choice(["{}", "^({})$"]).format(random_pattern())}, texts))
    return [(*case, answer) for case, answer in zip(cases, run_package(cases), strict=True)]
