#!/bin/sh
# Callers get only these names. If a `pub` method of one of them mentions a private type, even in a
# `spec fn`, then `stet check --fix` exports that type too, with all of its methods.
set -eu

expected="Advice Catalog Component Culprit DuplicateSlot Excess FontSize InkBox Limits"
expected="$expected LongestString Overflows Pixels Setting Slot Step UnitsPerEm UnknownSlot Verdict"
expected="$expected ink_bounds"
found=$(stet doc lineheights.stet | sed -n 's/^lineheights has: //p')

if [ "$found" != "$expected" ]; then
  printf 'expected: %s\n   found: %s\n' "$expected" "$found" >&2
  exit 1
fi
