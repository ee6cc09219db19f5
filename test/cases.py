"""Makes random schemas and documents, and runs the package on them. To try others, pass any script
that uses this a seed and a number of schemas."""
import random
import sys
from collections import namedtuple

import driver
from driver import Case

seed, case_count = map(int, sys.argv[1:]) if sys.argv[1:] else (1, 3000)
rng = random.Random(seed)

ROOT = "main#"
Style = namedtuple("Style", "draft references has_leftovers")

# There are few names and numbers, so that schemas and documents often meet.
NAMES = ["a", "b", "c"]
SCALARS = [None, True, 0, 1, 2, 3, 1.5, "", "a", "ab", "abc"]
TYPES = ["null", "boolean", "integer", "number", "string", "array", "object"]
LIMITS = ["minimum", "maximum", "exclusiveMinimum", "exclusiveMaximum"]
DRAFTS = {
    4: "http://json-schema.org/draft-04/schema#",
    6: "http://json-schema.org/draft-06/schema#",
    7: "http://json-schema.org/draft-07/schema#",
    2019: "https://json-schema.org/draft/2019-09/schema",
    2020: "https://json-schema.org/draft/2020-12/schema",
}
LEFTOVERS = ["unevaluatedItems", "unevaluatedProperties"]
CONTAINS_LIMITS = [{}, {"minContains": 2}, {"maxContains": 1}, {"minContains": 0, "maxContains": 1}]
SIZES = ["Length", "Items", "Properties"]


def some(items, most=2):
    return rng.sample(items, rng.randint(1, most))


def random_value(depth=2):
    shape = rng.random() if depth else 1
    if shape < 0.35:
        return {name: random_value(depth - 1) for name in NAMES if rng.random() < 0.5}
    if shape < 0.55:
        return [random_value(depth - 1) for _ in range(rng.randint(0, 3))]
    return rng.choice(SCALARS)


def random_schema(depth, references, style):
    """`references` has those that can be used here without making an endless loop. The keywords come
    from every draft, whether the style's own has them or not, but only in forms that it allows."""
    if rng.random() < 0.08:
        return rng.choice([{}, {"not": {}}] if style.draft == 4 else [True, False])

    def same():
        return random_schema(depth - 1, references, style)

    def inner():
        return random_schema(depth - 1, style.references, style)

    def additional():
        return rng.choice([False, inner()])

    def limit():
        keyword, bound = rng.choice(LIMITS), rng.randint(0, 3)
        if keyword.startswith("exclusive") and (style.draft == 4 or (not style.draft and rng.random() < 0.5)):
            return {keyword.replace("exclusiveM", "m"): bound, keyword: rng.random() < 0.7}
        return {keyword: bound}

    def old_tuple():
        is_list = style.draft != 2020 and rng.random() < 0.8
        return {"items": [inner()] if is_list else inner(), "additionalItems": additional()}

    def tagged():
        return {"properties": {"a": {"const": rng.choice([0, 1, 2])}, "b": inner()}}

    def closed():
        """Parts that evaluate different fields or items, beside a rule for those left over."""
        def part():
            if rng.random() < 0.2:
                return same()
            if keyword == "unevaluatedProperties":
                return {"properties": {name: inner() for name in some(NAMES)}}
            return rng.choice([{"prefixItems": [inner() for _ in some([1, 2])]}, {"contains": inner()}, old_tuple()])

        keyword = rng.choice(LEFTOVERS)
        parts = rng.choice([
            {rng.choice(["allOf", "anyOf", "oneOf"]): [part(), part()]},
            {key: part() for key in ["if", *some(["then", "else", "not"])]},
            {"dependentSchemas": {"a": part()}},
        ])
        return {**parts, keyword: additional()}

    makers = [
        lambda: {"type": rng.choice([rng.choice(TYPES), some(TYPES, 4)])},
        lambda: {"type": "object", "required": some(NAMES)},
        lambda: rng.choice([{"enum": some(SCALARS, 4)}, {"const": random_value(1)}]),
        limit,
        lambda: {rng.choice(["min", "max"]) + rng.choice(SIZES): rng.randint(0, 2)},
        lambda: rng.choice([{"multipleOf": 2}, {"pattern": "b$"}, {"uniqueItems": True}]),
        lambda: rng.choice([{"required": some(NAMES)}, {"dependentRequired": {"a": ["b", "c"]}}]),
    ]
    if references:
        makers += 2 * [lambda: {"$ref": rng.choice(references)}]
    if depth:
        makers += 2 * [
            lambda: {"properties": {name: inner() for name in some(NAMES)}},
            lambda: {rng.choice(["additionalProperties", "propertyNames", "items"]): inner()},
            lambda: rng.choice([{"patternProperties": {"[ab]": inner()}}, {"prefixItems": [inner()]}]),
            lambda: {"contains": inner(), **rng.choice(CONTAINS_LIMITS)},
            lambda: {rng.choice(["allOf", "anyOf", "oneOf"]): [same() for _ in range(rng.randint(1, 3))]},
            lambda: {rng.choice(["anyOf", "oneOf"]): [rng.choice([same, tagged])(), tagged()]},
            lambda: rng.choice([{"not": same()}, {"dependentSchemas": {"a": same()}}]),
            lambda: rng.choice([old_tuple(), {"additionalProperties": additional()}]),
            lambda: {"prefixItems": [inner()], "additionalItems": additional()},
            lambda: {"dependencies": {"a": rng.choice([["b", "c"], same()])}},
            lambda: {"if": same(), **{key: same() for key in ["then", "else"] if rng.random() < 0.7}},
        ]
    if depth and style.has_leftovers:
        makers += 8 * [lambda: {rng.choice(LEFTOVERS): additional()}]
        makers += 8 * [closed]
    node = {key: value for make in some(makers, 3) for key, value in make().items()}
    if not style.draft and isinstance(node.get("items"), list):
        node.pop("prefixItems", None)  # With no draft to choose between two tuples, it would be refused.
    return node


def random_file(depth, references, style, definitions=None):
    top = random_schema(depth, references, style)
    top = top if isinstance(top, dict) else {"allOf": [top]}
    declaration = {"$schema": DRAFTS[style.draft]} if style.draft else {}
    return {**top, **declaration, **({"$defs": definitions} if definitions else {})}


def random_files():
    """Returns a schema's files by name. A draft of None is one that isn't stated."""
    def random_style(references):
        draft = rng.choice([None, 4, 6, 7, 2019, 2019, 2020, 2020])
        return Style(draft, references, has_leftovers=rng.random() < 0.35)

    def shared_file(depth, in_place):
        """One that states no draft has the forms that the root's allows."""
        style = random_style(references)
        if style.draft and rng.random() < 0.8:
            return random_file(depth, in_place, style)
        top = random_file(depth, in_place, style._replace(draft=root_style.draft))
        return {keyword: top[keyword] for keyword in top if keyword != "$schema"}

    if rng.random() < 0.25:
        references = [ROOT, "x#", "y#"]
        root_style = random_style(references)
        files = [
            ("main", random_file(3, references[1:], root_style)),
            ("x", shared_file(2, references[2:])),
            ("y", shared_file(1, [])),
        ]
        return dict(rng.sample(files, len(files)))
    references = ["#", "#/$defs/x", "#/$defs/y"]
    style = random_style(references)
    definitions = {"x": random_schema(2, references[2:], style), "y": random_schema(1, [], style)}
    return {"main": random_file(3, references[1:], style, definitions)}


def random_pattern(depth=2):
    """Python's re can backtrack for minutes on six characters. That's common with more depth, and
    even at this one it stalls seed 13."""
    def term():
        if rng.random() < 0.2:
            assertions = ["^", "$", r"\b", "(?<=a[ab])", "(?<!ab|1b)", "(?<=(a|b){2})"]
            return rng.choice(assertions + [f"(?{sign}{random_pattern(0)})" for sign in "=!"])
        atoms = ["a", "b", ".", "[^a]", "[a-b1]", r"\d", r"\W", r"\s"]
        atom = f"({random_pattern(depth - 1)})" if depth and rng.random() < 0.3 else rng.choice(atoms)
        return atom + rng.choice(["", "", "", "*", "+", "?", "*?", "{2}", "{0,2}", "{2,}"])

    return "|".join("".join(term() for _ in range(rng.randint(0, 3))) for _ in some([1, 2]))


def answered(cases):
    """Returns each case with the package's answer."""
    with driver.built(is_optimized=False) as package:
        return list(zip(cases, package.answers(cases, ROOT), strict=True))


def answered_cases():
    """Returns each schema and its documents, with the package's answer."""
    cases = []
    for _ in range(case_count):
        cases.append(Case(random_files(), [random_value() for _ in range(30)]))
    for _ in range(case_count // 2):
        texts = ["".join(rng.choices("aab1 ", k=rng.randint(0, 6))) for _ in range(10)]
        pattern = rng.choice(["{}", "^({})$"]).format(random_pattern())
        cases.append(Case({"main": {"$schema": DRAFTS[2020], "pattern": pattern}}, texts))
    return [(case.files, case.documents, answer) for case, answer in answered(cases)]
