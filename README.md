# Interpreter Qualification Portal

An HTTP service on Postgres for booking court and hospital interpreters. SPEC.md describes it.
