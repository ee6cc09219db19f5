"""A slow, plain model of README.md's table of changes. It makes every change at every place."""
import copy
import math
import re

import model

ONE_OF_EACH_TYPE = [None, False, 0, 0.5, "", [], {}]


def sites(root, path, value, place, seen):
    """Yields each subschema that's applied, with the place of its value and the value itself."""
    node = model.locate(root, path)
    if isinstance(node, bool) or (path, place) in seen:
        return
    seen.add((path, place))
    yield path, place, value
    same = list(model.applied_in_place(root, path, value))
    same += [f"{path}/{keyword}" for keyword in ("if", "not") if keyword in node]
    same += [f"{path}/{keyword}/{i}" for keyword in ("anyOf", "oneOf") for i in range(len(node.get(keyword, [])))]
    for subschema in same:
        yield from sites(root, subschema, value, place, seen)
    inside = list(model.applied_inside(root, path, value))
    keys, keyword = model.keys_of(value)
    if keyword in node:
        inside += [(f"{path}/{keyword}", key) for key in keys - model.evaluated(root, path, value, True)]
    if "contains" in node and isinstance(value, list):
        inside += [(f"{path}/contains", key) for key in keys]
    for subschema, key in inside:
        yield from sites(root, subschema, value[key], (*place, key), seen)


def listed(setting):
    return setting if isinstance(setting, list) else [setting]


def made(node):
    """Returns the values that are made for a subschema. The table leaves a choice for a field or an
    item with several, so this makes no object or array that would need one."""
    if isinstance(node, bool):
        return [None]
    written = node.get("examples", []) + [node[key] for key in ("default", "const") if key in node]
    values = written + node.get("enum", [])
    for name in listed(node.get("type", [])):
        values += simplest(node, name)
    return values


def simplest(node, name):
    if name in ("integer", "number"):
        limits = [(meaning, setting) for _, meaning, setting in model.with_flags(node) if meaning != "type"]
        allowed = [n for n in range(-9, 10) if not any(model.breaks(n, *limit) for limit in limits)]
        return sorted(allowed, key=abs)[:1]
    if name == "array":
        if "prefixItems" in node or isinstance(node.get("items"), list):
            return [] if node.get("minItems") else [[]]
        items = made(node.get("items", True))
        return [items * node.get("minItems", 0)] if len(items) == 1 or not node.get("minItems") else []
    if name == "object":
        fields = {key: made_field(node, key) for key in node.get("required", [])}
        is_clear = all(len(values) == 1 for values in fields.values())
        return [{key: values[0] for key, values in fields.items()}] if is_clear else []
    return [{"null": None, "boolean": False, "string": "a" * node.get("minLength", 0)}[name]]


def made_field(node, name):
    """Makes no value for a field that has several subschemas."""
    own = [inner for key, inner in node.get("properties", {}).items() if key == name]
    own += [inner for pattern, inner in node.get("patternProperties", {}).items() if re.search(pattern, name)]
    return [] if len(own) > 1 else made(own[0] if own else node.get("additionalProperties", True))


def resized(value, size):
    last = value[-1:] or ("a" if value == "" else [])
    return [value[:size] + last * (size - len(value))] if size >= 0 else []


def without(value, name):
    return [{key: value[key] for key in value if key != name}] if isinstance(value, dict) else []


def replacements(root, path, value):
    """Yields each of a subschema's goals, without the subschema's path, and what to put in for it."""
    node = model.locate(root, path)
    for step, _ in [("required", None), *model.dependents(node, "names")]:
        for i, name in enumerate(model.locate(node, step) if step.split("/")[0] in node else []):
            yield f"{step}/{i} broken", without(value, name)
    for keyword, meaning, setting in model.with_flags(node):
        past = -1 if keyword.startswith("min") else 1
        if keyword == "properties" and isinstance(value, dict):
            for name, inner in setting.items():
                yield f"properties/{name} absent", without(value, name)
                yield f"properties/{name} present", [{**value, name: new} for new in made(inner)]
        if keyword in ("anyOf", "oneOf"):
            yield from ((f"{keyword}/{i} chosen", made(option)) for i, option in enumerate(setting))
        if keyword == "type":
            yield "type broken", ONE_OF_EACH_TYPE
            yield from ((f"type/{i} chosen", made({**node, "type": name})) for i, name in enumerate(listed(setting)))
        if keyword == "enum":
            yield from ((f"enum/{i} chosen", [option]) for i, option in enumerate(setting))
        if keyword in ("enum", "const", "pattern") and isinstance(value, str):
            yield f"{keyword} broken", ["!" + value[1:]]
        if meaning in ("exclusiveMinimum", "exclusiveMaximum"):
            yield from ((f"{keyword} {kind}", [setting]) for kind in ("broken", "broken_at_limit"))
        if meaning in ("minimum", "maximum"):
            step = node.get("multipleOf", 1)
            yield f"{keyword} reached", [setting]
            yield f"{keyword} broken", [past * (math.floor(past * setting / step) + 1) * step]
        if keyword == "multipleOf" and model.is_number(value):
            yield "multipleOf broken", [value + setting // 2]  # The random schemas only have 2.
        if isinstance(value, {"Length": str, "Items": list, "Contains": list}.get(keyword[3:], ())):
            yield f"{keyword} reached", resized(value, setting)
            yield f"{keyword} broken", resized(value, setting + past)
        if keyword == "uniqueItems" and isinstance(value, list):
            yield "uniqueItems broken", [value + value[-1:]]
        if keyword in ("additionalProperties", "unevaluatedProperties") and isinstance(value, dict):
            yield f"{keyword} broken", [{**value, "extra": None}]


def item_subschemas(root, path):
    """Yields the subschemas that this one has for an array's first item."""
    yield from (subschema for subschema, _ in model.applied_inside(root, path, [None]))
    yield from (f"{path}/{keyword}" for keyword in ("contains", "unevaluatedItems") if keyword in model.locate(root, path))


def made_items(root, path):
    """A required field is also made for what a $ref or an allOf says of it, which isn't modeled."""
    node = model.locate(root, path)
    if isinstance(node, bool):
        return made(node)
    if node.get("required") and node.keys() & {"$ref", "allOf"}:
        node = {**node, "type": [name for name in listed(node.get("type", [])) if name != "object"]}
    return [item for item in made(node) if model.accepts(root, path, item)]


def grown_documents(root, path, document):
    """Yields each subschema of an empty array's items, with each document that has an item made for it."""
    for subschema, place, value in sites(root, path, document, (), set()):
        for inner in item_subschemas(root, subschema) if value == [] else []:
            yield from ((inner, put(document, place, [item])) for item in made_items(root, inner))


def put(document, place, value):
    if not place:
        return value
    document = copy.copy(document)
    document[place[0]] = put(document[place[0]], place[1:], value)
    return document


def changed_documents(root, path, document):
    """Yields each goal that has a change, with each document that the change gives."""
    for subschema, place, value in sites(root, path, document, (), set()):
        for goal, values in replacements(root, subschema, value):
            yield from ((f"{subschema}/{goal}", put(document, place, new)) for new in values)
