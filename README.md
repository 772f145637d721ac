# Fragments That Fit Together

A register of river finds, as an HTTP service on Postgres. SPEC.md describes it.
