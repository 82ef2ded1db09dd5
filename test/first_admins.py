#!/usr/bin/env python3
"""Starts copies of the built server at once, each with a new first admin. Just one may stay first."""
import os
import socket
import subprocess
import time

COPIES = 4
PORTS = [int(os.environ["PORT"]) + n for n in range(COPIES)]


def start(port, email):
    settings = dict(
        os.environ, PORT=str(port), TIME_ZONE="UTC", SMTP="log", MAIL_FROM="portal@example.com",
        ADMIN_EMAIL=email, ADMIN_PASSWORD="a password for the test")
    with open("server.log", "a") as log:
        return subprocess.Popen([os.environ["PROGRAM"]], env=settings, stdout=log, stderr=log)


def wait_until_up(port):
    for _ in range(600):
        try:
            return socket.create_connection(("127.0.0.1", port)).close()
        except OSError:
            time.sleep(0.1)
    raise TimeoutError(open("server.log").read()[-2000:])


def ranks():
    command = ["psql", os.environ["DATABASE_URL"], "-Atc", "select role from st_member order by role"]
    return [int(rank) for rank in subprocess.check_output(command).split()]


for turn in range(1, 4):
    servers = [start(port, f"admin{turn}.{port}@example.com") for port in PORTS]
    try:
        for port in PORTS:
            wait_until_up(port)
    finally:
        for server in servers:
            server.terminate()
            server.wait()
    assert ranks() == [40] * (turn * COPIES - 1) + [41], ranks()
