# Bonspiel draw desk

An HTTP service for one curling tournament. SPEC.md says what it's for.
