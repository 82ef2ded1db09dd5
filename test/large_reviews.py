#!/usr/bin/env python3
"""Reads reviews of the largest request from the built server, after a long history of moves."""
from portal import (
    INTERPRETERS, add_certified_roster, add_long_history, add_many, add_screened_interpreter, book, call,
    longest_place, office, open_largest_request)


def check_places_that_were_booked(admin, person, request):
    """One booking comes before those moves, and one after. Returns the second."""
    first_booking = book(admin, request, person)
    add_long_history(request, first_booking, person)
    call(admin, "PUT", f"/requests/{request}/place", {"place": longest_place(100)})
    call(admin, "POST", f"/bookings/{first_booking}/cancel")
    booking = book(admin, request, person)
    call(admin, "PUT", f"/requests/{request}/place", {"place": longest_place(101)})
    reviews = [call(admin, "GET", f"/bookings/{id}") for id in [first_booking, booking]]
    assert [review["request"]["place"] for review in reviews] == ["é" * 500, longest_place(100)]
    return booking


def check_review_of_old_refusals(admin, person, ann, request, last_booking):
    """Everyone accepted, and an earlier release logged a refusal over each, after all of those moves."""
    call(admin, "POST", f"/bookings/{last_booking}/cancel")
    add_certified_roster()
    call(ann, "DELETE", "/me/credentials/es/certified")  # The roster gave her one too.
    add_many("contact", "interpreter_id", "interpreter", f"""
      (request_id, interpreter_id, method, answer, note, logged_by)
      select {request}, 'i' || n, method, answer, repeat('𝄞', 2000), 'i' || n
      from (values ('portal', 'accepted'), ('call', 'refused')) said (method, answer),
        generate_series(1, {INTERPRETERS}) n
      order by answer""")
    call(admin, "PUT", f"/requests/{request}/place", {"place": longest_place(102)})
    booking = book(admin, request, person)
    passed_over = call(admin, "GET", f"/bookings/{booking}")["passed_over"]
    assert [entry["refused_place"] for entry in passed_over] == [longest_place(101)] * INTERPRETERS
    assert all(entry["own_acceptance"]["interpreter_id"] == entry["interpreter_id"] for entry in passed_over)


with office() as admin:
    person, ann = add_screened_interpreter(admin)
    request = open_largest_request(admin)
    booking = check_places_that_were_booked(admin, person, request)
    check_review_of_old_refusals(admin, person, ann, request, booking)
