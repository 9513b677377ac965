#!/usr/bin/env python3
"""Checks that README.md's example runs as it's shown."""
import textwrap

from harness import EXAMPLE, INSTALLS, make_crew, run

README = (EXAMPLE.parent / "README.md").read_text()


def expect_shown(text):
    assert f"\n\n{textwrap.indent(text, '    ')}\n" in README, f"README.md doesn't show:\n{text}"


make_crew("tmp/crew")
expect_shown(INSTALLS.read_text())
expect_shown(run("tmp/crew", 1).stdout)
expect_shown(run("tmp/crew", 1, restore="tmp/out").stdout)
