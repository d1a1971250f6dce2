# Cook Once Menu Chains

An HTTP service on Postgres that checks meal kit weeks in which one dinner's leftovers feed later dinners, and repairs the week when a night is skipped.
