"""Builds tools/driver, through which the scripts call the package."""
import json
import subprocess
import tempfile
from collections import namedtuple
from contextlib import contextmanager

# The files are a schema's, by name. Like the documents and the starters, they aren't yet text.
Case = namedtuple("Case", "files documents starters", defaults=[()])


@contextmanager
def built(is_optimized):
    """Optimizing takes longer than it saves, unless a script is timing the package."""
    with tempfile.TemporaryDirectory() as work:
        flags = [] if is_optimized else ["--dev"]
        subprocess.run(["stet", "build", "tools/driver/main.stet", *flags, "-o", f"{work}/driver"], check=True)
        yield Driver(work)


class Driver:
    def __init__(self, work):
        self.program, self.input = f"{work}/driver", f"{work}/cases"

    def answers(self, cases, root, timeout=None):
        with open(self.input, "w") as file:
            for case in cases:
                request = {
                    "files": [(name, json.dumps(top)) for name, top in case.files.items()],
                    "root": root,
                    "documents": list(map(json.dumps, case.documents)),
                    "starters": list(map(json.dumps, case.starters)),
                }
                print(json.dumps(request), file=file)
        run = subprocess.run([self.program, self.input], check=True, stdout=subprocess.PIPE, timeout=timeout)
        return [json.loads(line) for line in run.stdout.splitlines()]

    def suggest(self, schema, documents, timeout):
        """Returns the answer for a schema in one file, where the documents are the starters too."""
        [answer] = self.answers([Case({"": schema}, documents, documents)], "#", timeout)
        return answer
