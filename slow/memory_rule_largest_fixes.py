#!/usr/bin/env python3
"""Tries README.md's rule for memory on the largest fixes. It's too slow for the gate, so run:

    stet build && PROGRAM=tmp/main PORT=7000 slow/memory_rule_largest_fixes.py
"""
import pathlib
import sys

sys.path.insert(0, str(pathlib.Path(__file__).parent.parent / "test"))
from helpers.memory_rule import Case, draw_case, fix_and_undo
from helpers.tables import WideTable

fix_and_undo(Case(50_000))
fix_and_undo(Case(50_000, table=WideTable(name="t" * 64)))
fix_and_undo(Case(49_999, other_rows=100_000, table=WideTable(kind="INT UNIQUE"), action="add"))
for seed in range(12):
    fix_and_undo(draw_case(seed, scale=1), skips_stale=True)
