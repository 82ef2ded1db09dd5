#!/usr/bin/env python3
"""Moves the largest request on two copies of the built server, at once and after a long history."""
from portal import (
    add_long_history, add_screened_interpreter, at_once, book, call, count_in_log, longest_place, office,
    open_largest_request, run_sql, wait_for)


def check_moves_at_once(admin, ann, request):
    """Each is on record, starts where the last one ended, and is mailed once."""
    places = [longest_place(n) for n in range(8)]
    calls = [(admin, f"/requests/{request}/place", {"place": place}) for place in places]
    assert at_once(calls, "PUT") == [(204, None)] * len(places)

    moves = call(admin, "GET", f"/requests/{request}/moves")["items"]
    assert all(set(move) == {"from", "to", "moved_by", "moved_at"} for move in moves)
    visited = [move["to"] for move in moves]
    assert sorted(visited) == places
    assert [move["from"] for move in moves] == ["é" * 500] + visited[:-1]
    assert [booked["place"] for booked in call(ann, "GET", "/me/bookings")["items"]] == [visited[-1]] * 100

    wait_for(lambda: run_sql("select count(*) from st_jobs") == "0")
    assert count_in_log(f'changed for request {request}"') == len(places)


def check_long_history(admin, person, request, booking):
    add_long_history(request, booking, person)
    page = call(admin, "GET", f"/requests/{request}/moves")
    assert len(call(admin, "GET", f"/requests/{request}/moves?after={page['next']}")["items"]) == 100
    call(admin, "PUT", f"/requests/{request}/place", {"place": longest_place(100)})


with office() as admin:
    person, ann = add_screened_interpreter(admin)
    request = open_largest_request(admin)
    booking = book(admin, request, person)
    check_moves_at_once(admin, ann, request)
    check_long_history(admin, person, request, booking)
