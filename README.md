# Backplane Hot Swap Bays

A line-protocol controller for a chassis of hot-swap bays. SPEC.md describes it.
