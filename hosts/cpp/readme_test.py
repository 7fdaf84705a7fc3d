"""Builds each C++ program in README.md, and checks that it prints what the page shows below it."""
import pathlib
import re
import subprocess
import textwrap

page = pathlib.Path("README.md").read_text(encoding="utf-8")
examples = re.findall(r"```cpp\n(.*?)```\nThat prints:\n\n((?: {4}[^\n]*\n)+)", page, re.DOTALL)
assert 0 < len(examples) == page.count("```cpp"), "an example doesn't say what it prints"

for source, shown in examples:
    pathlib.Path("dist/example.cpp").write_text(source, encoding="utf-8")
    subprocess.run(
        ["c++", "-std=c++17", "-Idist/c", "-Ihosts/cpp", "dist/example.cpp"]
        + ["dist/tablesniff_try.o", "dist/c/libtablesniff.a", "-pthread", "-o", "dist/example"],
        check=True,
    )
    printed = subprocess.run(["dist/example"], capture_output=True, text=True, check=True).stdout
    assert printed == textwrap.dedent(shown), printed
