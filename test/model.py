"""A slow, plain model of JSON Schema's verdicts and of the rules of credit. A subschema is named by its
path, and a goal by its path and kind."""
import copy
import json
import operator
import re

LIMITS = {
    "minimum": operator.ge,
    "maximum": operator.le,
    "exclusiveMinimum": operator.gt,
    "exclusiveMaximum": operator.lt,
}
SIZES = {"Length": str, "Items": list, "Properties": dict}
TYPES = {"null": type(None), "boolean": bool, "integer": int, "string": str, "array": list, "object": dict}

# The keywords that a draft ignores, by a part of its address.
BEFORE_2019 = "dependentRequired dependentSchemas minContains maxContains unevaluatedItems unevaluatedProperties"
IGNORED = {
    "draft-04": f"prefixItems {BEFORE_2019} if then else const contains propertyNames".split(),
    "draft-06": f"prefixItems {BEFORE_2019} if then else".split(),
    "draft-07": f"prefixItems {BEFORE_2019}".split(),
    "2019-09": ["prefixItems", "dependencies"],
    "2020-12": ["additionalItems", "dependencies"],
}
BY_NAME = ["$defs", "properties", "patternProperties", "dependentSchemas", "dependencies"]
DATA = ["const", "enum", "dependentRequired"]


def draft_of(top):
    return next((draft for draft in IGNORED if draft in top.get("$schema", "")), None)


def obeyed(node, draft):
    """Returns a schema, or a list of them, without what its draft ignores."""
    if isinstance(node, list):
        return [obeyed(item, draft) for item in node]
    if not isinstance(node, dict):
        return node
    kept = {}
    for keyword, setting in node.items():
        is_hidden = "$ref" in node and draft in ("draft-04", "draft-06", "draft-07")
        if keyword in IGNORED.get(draft, []) or (is_hidden and keyword not in ("$ref", "$defs", "$schema")):
            continue
        if keyword in BY_NAME:
            kept[keyword] = {name: obeyed(inner, draft) for name, inner in setting.items()}
        else:
            kept[keyword] = setting if keyword in DATA else obeyed(setting, draft)
    return kept


def declaring(files, root_file):
    """Returns the files with the root's $schema, if it has one, written in each that has none."""
    declaration = {key: files[root_file][key] for key in ["$schema"] if key in files[root_file]}
    return {name: {**declaration, **top} for name, top in files.items()}


def read(files, root_file):
    """Returns the schema that the functions below take."""
    return {f"{name}#": obeyed(top, draft_of(top)) for name, top in declaring(files, root_file).items()}


def file_of(path):
    return path.split("/")[0]


def locate(root, path):
    for step in path.split("/"):
        root = root[int(step) if isinstance(root, list) else step]
    return root


def dependents(node, kind):
    """Yields the step to each dependency that's of this kind, and the name that it depends on."""
    for keyword in ("dependentRequired", "dependentSchemas", "dependencies"):
        for name, setting in node.get(keyword, {}).items():
            if isinstance(setting, list) == (kind == "names"):
                yield f"{keyword}/{name}", name


def with_flags(node):
    """Yields each keyword, what it means and its setting. In draft 4, a flag makes a limit exclusive."""
    for keyword, setting in node.items():
        exclusive = f"exclusiveM{keyword[1:]}"
        if keyword in ("minimum", "maximum") and node.get(exclusive) is True:
            yield keyword, exclusive, setting
        elif not (keyword in LIMITS and isinstance(setting, bool)):
            yield keyword, keyword, setting


def accepts(root, path, value):
    return next(faults(root, path, value), None) is None


def applied_in_place(root, path, value):
    """Yields each subschema that has to accept the value itself."""
    node = locate(root, path)
    if "$ref" in node:
        yield file_of(path) + node["$ref"][1:] if node["$ref"].startswith("#") else node["$ref"]
    yield from (f"{path}/allOf/{i}" for i in range(len(node.get("allOf", []))))
    if "if" in node:
        branch = "then" if accepts(root, f"{path}/if", value) else "else"
        if branch in node:
            yield f"{path}/{branch}"
    if isinstance(value, dict):
        yield from (f"{path}/{step}" for step, name in dependents(node, "schema") if name in value)


def applied_inside(root, path, value):
    """Yields each subschema that has to accept a field or an item, with its name or index."""
    node = locate(root, path)
    for name in value if isinstance(value, dict) else []:
        steps = [f"properties/{name}"] if name in node.get("properties", {}) else []
        steps += [f"patternProperties/{p}" for p in node.get("patternProperties", {}) if re.search(p, name)]
        if not steps and "additionalProperties" in node:
            steps = ["additionalProperties"]
        yield from ((f"{path}/{step}", name) for step in steps)
    prefix, rest = ("items", "additionalItems") if isinstance(node.get("items"), list) else ("prefixItems", "items")
    for index in range(len(value)) if isinstance(value, list) else []:
        if index < len(node.get(prefix, [])):
            yield f"{path}/{prefix}/{index}", index
        elif rest in node:
            yield f"{path}/{rest}", index


def keys_of(value):
    """Returns a value's names or indexes, and the keyword for those that are left over."""
    if isinstance(value, dict):
        return set(value), "unevaluatedProperties"
    return set(range(len(value)) if isinstance(value, list) else []), "unevaluatedItems"


def evaluated(root, path, value, is_owner=False):
    """Returns the names or indexes that aren't left over. A subschema whose failure is a fault
    already still evaluates them, and so do all the alternatives if none matches (NOTES.md)."""
    node = locate(root, path)
    keys, keyword = keys_of(value)
    if isinstance(node, bool):
        return set()
    if keyword in node and not is_owner:
        return keys
    found = {key for _, key in applied_inside(root, path, value)}
    if "contains" in node and isinstance(value, list) and draft_of(root[file_of(path)]) != "2019-09":
        found |= {index for index in keys if accepts(root, f"{path}/contains", value[index])}
    in_force = list(applied_in_place(root, path, value))
    if "if" in node and accepts(root, f"{path}/if", value):
        in_force.append(f"{path}/if")
    for keyword in {"anyOf", "oneOf"} & set(node):
        options, matched = alternatives(root, path, keyword, value)
        in_force += matched or options
    return found.union(*(evaluated(root, subschema, value) for subschema in in_force))


def applied(root, path, value):
    """Yields each subschema that has to accept, with the value that it's applied to."""
    node = locate(root, path)
    yield from ((subschema, value) for subschema in applied_in_place(root, path, value))
    yield from ((subschema, value[key]) for subschema, key in applied_inside(root, path, value))
    if "propertyNames" in node and isinstance(value, dict):
        yield from ((f"{path}/propertyNames", name) for name in value)
    keys, keyword = keys_of(value)
    if keyword in node:
        yield from ((f"{path}/{keyword}", value[key]) for key in keys - evaluated(root, path, value, True))


def alternatives(root, path, keyword, value):
    paths = [f"{path}/{keyword}/{i}" for i in range(len(locate(root, path)[keyword]))]
    return paths, [option for option in paths if accepts(root, option, value)]


def contained(root, path, value):
    return [item for item in value if accepts(root, f"{path}/contains", item)]


def is_number(value):
    return type(value) in (int, float)


def spelled(value):
    """Two values are equal if their spellings are. To Python, True would equal 1."""
    return json.dumps(value, sort_keys=True)


def breaks(value, keyword, setting):
    """Judges a keyword that has no subschemas and is one constraint. Any other isn't broken."""
    if keyword == "type":
        names = setting if isinstance(setting, list) else [setting]
        return not any(is_number(value) if name == "number" else type(value) is TYPES[name] for name in names)
    if keyword in ("enum", "const"):
        return spelled(value) not in map(spelled, setting if keyword == "enum" else [setting])
    if keyword in LIMITS:
        return is_number(value) and not LIMITS[keyword](value, setting)
    if keyword == "multipleOf":
        return is_number(value) and value % setting != 0
    if keyword == "pattern":
        return isinstance(value, str) and not re.search(setting, value)
    if keyword == "uniqueItems":
        return isinstance(value, list) and len(set(map(spelled, value))) < len(value)
    if keyword[:3] in ("min", "max") and isinstance(value, SIZES.get(keyword[3:], ())):
        return len(value) < setting if keyword[:3] == "min" else len(value) > setting
    return False


def credit(root, path, value):
    """Yields the goals that a valid value earns."""
    node = locate(root, path)
    if node is True:
        return
    for subschema, inner in applied(root, path, value):
        yield from credit(root, subschema, inner)
    for step, name in dependents(node, "schema") if isinstance(value, dict) else []:
        yield f"{path}/{step} {'met' if name in value else 'unmet'}"
    for keyword, setting in node.items():
        here = f"{path}/{keyword}"
        if keyword in ("anyOf", "oneOf"):
            _, matched = alternatives(root, path, keyword, value)
            if len(matched) == 1:
                yield f"{matched[0]} chosen"
                yield from credit(root, matched[0], value)
        elif keyword in ("type", "enum") and isinstance(setting, list) and len(setting) > 1:
            matched = [i for i, x in enumerate(setting) if not breaks(value, keyword, [x])]
            if len(matched) == 1:
                yield f"{here}/{matched[0]} chosen"
        elif keyword == "if" and ("then" in node or "else" in node):
            is_met = accepts(root, here, value)
            yield f"{here} {'met' if is_met else 'unmet'}"
            yield from credit(root, here, value) if is_met else []
        elif keyword == "properties" and isinstance(value, dict):
            for name in set(setting) - set(node.get("required", [])):
                yield f"{here}/{name} {'present' if name in value else 'absent'}"
        elif keyword == "contains" and isinstance(value, list):
            matched = contained(root, path, value)
            for item in matched if len(matched) == node.get("minContains", 1) else []:
                yield from credit(root, here, item)
        elif keyword.endswith("Contains"):
            if isinstance(value, list) and len(contained(root, path, value)) == setting:
                yield f"{here} reached"
        elif keyword in ("minimum", "maximum") and is_number(value) and value == setting:
            yield f"{here} reached"
        elif keyword[:3] in ("min", "max") and isinstance(value, SIZES.get(keyword[3:], ())):
            if len(value) == setting:
                yield f"{here} reached"


def faults(root, path, value):
    """Yields each thing that's wrong with a value, as the set of constraints it can be put down to."""
    node = locate(root, path)
    if isinstance(node, bool):
        yield from [] if node else [{f"{path} broken"}]
        return
    for subschema, inner in applied(root, path, value):
        yield from faults(root, subschema, inner)
    for step, present in dependents(node, "names") if isinstance(value, dict) else []:
        names = locate(node, step) if present in value else []
        yield from ({f"{path}/{step}/{i} broken"} for i, name in enumerate(names) if name not in value)
    for keyword, meaning, setting in with_flags(node):
        here = f"{path}/{keyword}"
        if keyword in ("anyOf", "oneOf"):
            options, matched = alternatives(root, path, keyword, value)
            if not matched:
                yield set().union(*(common_reasons(root, option, value) for option in options))
            elif keyword == "oneOf" and len(matched) > 1:
                yield {f"{here} overlap"}
        elif keyword == "not" and accepts(root, here, value):
            yield {f"{here} broken"}
        elif keyword == "required" and isinstance(value, dict):
            yield from ({f"{here}/{i} broken"} for i, name in enumerate(setting) if name not in value)
        elif keyword == "contains" and isinstance(value, list):
            count = len(contained(root, path, value))
            if count < node.get("minContains", 1):
                yield {f"{path}/minContains broken" if "minContains" in node else f"{here} broken"}
            if count > node.get("maxContains", count):
                yield {f"{path}/maxContains broken"}
        elif breaks(value, meaning, setting):
            is_at_limit = keyword in LIMITS and value == setting
            yield {f"{here} broken"} | ({f"{here} broken_at_limit"} if is_at_limit else set())


def common_reasons(root, path, value):
    return set.intersection(*faults(root, path, value))


def lifted(root, goal):
    """Returns the schema without the constraint that a goal is about."""
    root = copy.deepcopy(root)
    path, kind = goal.split(" ")
    parent_path, key = path.rsplit("/", 1)
    parent = locate(root, parent_path)
    if isinstance(parent, list):
        key = int(key)
    if kind == "overlap":
        parent["allOf"] = parent.get("allOf", []) + [{"anyOf": parent.pop(key)}]
    elif kind == "broken_at_limit" and key in ("minimum", "maximum"):
        del parent[f"exclusiveM{key[1:]}"]
    elif kind == "broken_at_limit":
        parent["allOf"] = parent.get("allOf", []) + [{key.replace("exclusiveM", "m"): parent.pop(key)}]
    elif key in ("contains", "minContains"):
        parent["minContains"] = 0
    elif parent[key] is False and key != "not":
        parent[key] = True
    else:
        del parent[key]
    return root


def evaluate(root, path, value):
    """Returns a document's verdict, and the goals that it earns."""
    if accepts(root, path, value):
        return True, {f"{path} accepted", *credit(root, path, value)}
    return False, {goal for goal in common_reasons(root, path, value) if accepts(lifted(root, goal), path, value)}
