# Folding the Road Map

A TCP server for a board game in which players take turns folding one map. SPEC.md is the brief.
