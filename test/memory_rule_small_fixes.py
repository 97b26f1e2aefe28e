#!/usr/bin/env python3
"""Tries README.md's rule for memory on small fixes. The script in slow/ has the largest."""
from helpers.memory_rule import Case, draw_case, fix_and_undo

fix_and_undo(Case(5_000))
for seed in range(8):
    fix_and_undo(draw_case(seed, scale=0.05), skips_stale=True)
