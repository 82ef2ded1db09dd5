#!/usr/bin/env python3
"""Moves the largest request on two copies of the built server, at once and after a long history."""
from full_size import (
    INTERPRETERS, add_certified_roster, add_many, add_screened_interpreter, at_once, call, count_in_log,
    office, open_request, period, run_sql, wait_for)

OLD_MOVES = 100_000


def longest_place(n):
    return f"{n:03}" + "𝄞" * 497


def check_moves_at_once(admin, ann, request):
    """Each is on record, starts where the last one ended, and is mailed once."""
    places = [longest_place(n) for n in range(8)]
    calls = [(admin, f"/requests/{request}/place", {"place": place}) for place in places]
    assert at_once(calls, "PUT") == [(204, None)] * len(places)

    moves = call(admin, "GET", f"/requests/{request}/moves")["items"]
    assert all(set(move) == {"from", "to", "moved_by", "moved_at"} for move in moves)
    visited = [move["to"] for move in moves]
    assert sorted(visited) == places
    assert [move["from"] for move in moves] == ["é" * 500] + visited[:-1]
    assert [booked["place"] for booked in call(ann, "GET", "/me/bookings")["items"]] == [visited[-1]] * 100

    wait_for(lambda: run_sql("select count(*) from st_jobs") == "0")
    assert count_in_log(f'changed for request {request}"') == len(places)


def check_long_history(admin, person, request, first_booking):
    add_many("move", "request_id", "request", f"""
      (request_id, from_place, to_place, last_booking_id, moved_by)
      select {request}, repeat('é', 500), repeat('è', 500), {first_booking}, '{person}'
      from generate_series(1, {OLD_MOVES})""")
    page = call(admin, "GET", f"/requests/{request}/moves")
    assert len(call(admin, "GET", f"/requests/{request}/moves?after={page['next']}")["items"]) == 100

    call(admin, "PUT", f"/requests/{request}/place", {"place": longest_place(100)})
    call(admin, "POST", f"/bookings/{first_booking}/cancel")
    booking = call(admin, "POST", f"/requests/{request}/booking", {"interpreter_id": person})["id"]
    call(admin, "PUT", f"/requests/{request}/place", {"place": longest_place(101)})
    reviews = [call(admin, "GET", f"/bookings/{id}") for id in [first_booking, booking]]
    assert [review["request"]["place"] for review in reviews] == ["é" * 500, longest_place(100)]
    return booking


def check_review_of_old_refusals(admin, person, ann, request, last_booking):
    """Everyone accepted, and an earlier release logged a refusal over each, after all of those moves."""
    call(admin, "POST", f"/bookings/{last_booking}/cancel")
    add_certified_roster()
    call(ann, "DELETE", "/me/credentials/es/certified")  # The roster gave her one too.
    add_many("contact", "interpreter_id", "interpreter", f"""
      (request_id, interpreter_id, method, answer, note, logged_by)
      select {request}, 'i' || n, method, answer, repeat('𝄞', 2000), 'i' || n
      from (values ('portal', 'accepted'), ('call', 'refused')) said (method, answer),
        generate_series(1, {INTERPRETERS}) n
      order by answer""")
    call(admin, "PUT", f"/requests/{request}/place", {"place": longest_place(102)})
    booking = call(admin, "POST", f"/requests/{request}/booking", {"interpreter_id": person})["id"]
    passed_over = call(admin, "GET", f"/bookings/{booking}")["passed_over"]
    assert [entry["refused_place"] for entry in passed_over] == [longest_place(101)] * INTERPRETERS
    assert all(entry["own_acceptance"]["interpreter_id"] == entry["interpreter_id"] for entry in passed_over)


with office() as admin:
    person, ann = add_screened_interpreter(admin)
    request = open_request(admin, [period(n * 3.65 // 1, 15, 70) for n in range(100)])
    booking = call(admin, "POST", f"/requests/{request}/booking", {"interpreter_id": person})["id"]
    check_moves_at_once(admin, ann, request)
    booking = check_long_history(admin, person, request, booking)
    check_review_of_old_refusals(admin, person, ann, request, booking)
