#!/usr/bin/env python3
# Adds the package to a new program, as a user would, and runs each example in README.md.
import re
import subprocess
import tempfile
import textwrap
from pathlib import Path

EXAMPLE = r"```stet\n(.*?)```\n\nGiven (demo/\w+\.patch), it prints:\n\n(.*?\n)\n"

readme = Path("README.md").read_text()
examples = re.findall(EXAMPLE, readme, re.S)
assert len(examples) == readme.count("```stet") > 0

with tempfile.TemporaryDirectory() as scratch:
    program = Path(scratch, "program")
    subprocess.run(["stet", "new", program, "tool", "empty"], check=True)
    subprocess.run(["stet", "add", Path.cwd(), "patches/unidiff"], cwd=program, check=True)
    for source, sample, printed in examples:
        (program / "src/main.stet").write_text(source)
        subprocess.run(["stet", "build", "src/main.stet", "--dev", "-o", "tmp/main"], cwd=program, check=True)
        found = subprocess.check_output([program / "tmp/main"], input=Path(sample).read_text(), text=True)
        assert found == textwrap.dedent(printed), found
