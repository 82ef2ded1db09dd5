#!/usr/bin/env python3
"""Starts copies of the built server at once, each with a new first admin. Just one may stay first."""
import os

from portal import is_up, run_sql, start, stop, wait_for

COPIES = 4
PORTS = [int(os.environ["PORT"]) + n for n in range(COPIES)]


def ranks():
    return [int(rank) for rank in run_sql("select role from st_member order by role").split()]


for turn in range(1, 4):
    servers = [start(port, f"admin{turn}.{port}@example.com", "UTC") for port in PORTS]
    try:
        for port in PORTS:
            wait_for(lambda: is_up(port), seconds=60)
    finally:
        stop(servers)
    assert ranks() == [40] * (turn * COPIES - 1) + [41], ranks()
