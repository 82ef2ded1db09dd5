#!/usr/bin/env python3
"""Runs two copies of the built server on one database, with a large roster and the largest inputs."""
import time

from portal import (
    FIRST_DAY, INTERPRETERS, add_certified_roster, add_many, add_screened_interpreter, at_once, book, call,
    count_in_log, log_in, office, open_largest_request, open_request, period, run_sql, wait_for)


def check_largest_request(admin, person, ann):
    """The last of thousands of refusals decides a booking of 100 periods over a year."""
    request = open_largest_request(admin)
    available = call(admin, "GET", f"/requests/{request}/available")
    assert (len(available["certified"]), len(available["screened"])) == (INTERPRETERS, 1)

    run_sql(f"""insert into contact (request_id, interpreter_id, method, answer, note, logged_by)
      select {request}, 'i' || n, 'call', 'refused', repeat('x', 2000), '{person}'
      from generate_series(2, {INTERPRETERS}) n""")
    choice = {"interpreter_id": person}
    denied = call(admin, "POST", f"/requests/{request}/booking", choice, expected=[409])
    assert denied["code"] == "higher_tier_available"

    last = {"interpreter_id": "i1", "method": "call", "answer": "refused", "note": "é" * 2000}
    call(admin, "POST", f"/requests/{request}/contacts", last)
    booking = book(admin, request, person)
    passed_over = call(admin, "GET", f"/bookings/{booking}")["passed_over"]
    assert [entry["refusal"]["answer"] for entry in passed_over] == ["refused"] * INTERPRETERS
    assert len(call(ann, "GET", "/me/bookings")["items"]) == 100
    call(ann, "PUT", "/me/travel_margin", {"travel_minutes": 1440})


def check_largest_offer(admin, person):
    """Everyone is offered 100 periods over a year, twice at once. Each gets one mail, and some answer at once."""
    request = open_largest_request(admin, 1200)
    available = call(admin, "GET", f"/requests/{request}/available")
    replies = at_once([(admin, f"/requests/{request}/offers", None)] * 2)
    everyone = [entry["id"] for entry in available["certified"]]
    assert len(everyone) == INTERPRETERS
    assert sorted(reply["offered"] for _, reply in replies) == [[], everyone]

    began = time.monotonic()
    wait_for(lambda: run_sql("select count(*) from st_jobs") == "0", seconds=240)
    print(f"mailing everyone: {time.monotonic() - began:.2f} s")
    assert count_in_log(f'offered request {request}"') == INTERPRETERS

    run_sql(f"update st_member set stamp = (select stamp from st_member where id = '{person}') where role = 10")
    tokens = [log_in(f"{n}@example.com") for n in range(1, 17)]
    for answer, expected in [("accepted", [request]), ("refused", [])]:
        body = {"answer": answer, "note": "é" * 2000}
        replies = at_once([(token, f"/me/requests/{request}/answer", body) for token in tokens])
        assert replies == [(204, None)] * len(tokens), replies
        assert [found["id"] for found in call(admin, "GET", "/requests?accepted=true")["items"]] == expected
    return request, tokens[0]


def check_long_log(admin, request, first):
    """That request has been offered to everyone 20 times, and as many answers have come from one of them."""
    add_many("contact", "interpreter_id", "interpreter", f"""
      (request_id, interpreter_id, method, answer, note, logged_by, logged_at)
      select {request}, 'i' || n, 'offer', 'no_answer', '', 'i1', now() - hours * interval '1 hour'
      from generate_series(1, 20) hours, generate_series(1, {INTERPRETERS}) n
      union all select {request}, 'i1', 'portal', (array['accepted', 'refused'])[n % 2 + 1], '', 'i1', now()
      from generate_series(1, 20 * {INTERPRETERS} + 1) n""")
    assert call(admin, "GET", "/requests?accepted=true")["items"] == []
    call(first, "POST", f"/me/requests/{request}/answer", {"answer": "accepted"})
    assert [offer["answer"] for offer in call(first, "GET", "/me/offers")["items"]] == ["accepted"]
    assert len(call(admin, "GET", "/requests?accepted=true")["items"]) == 1
    call(admin, "GET", f"/requests/{request}/available")
    call(admin, "POST", f"/requests/{request}/offers")
    book(admin, request, "i1")
    call(first, "POST", f"/me/requests/{request}/answer", {"answer": "refused"})
    wait_for(lambda: count_in_log(f'withdrawn from request {request}"') == 1)
    call(admin, "POST", f"/requests/{request}/cancel")


def check_full_page_of_offers(admin, ann):
    call(admin, "PUT", "/languages/vi", {"name": "Vietnamese"})
    call(ann, "PUT", "/me/credentials/vi/screened", {"expires_on": "9000-01-01"})
    periods = [period(1600 + n, 15, 1) for n in range(100)]
    requests = [open_request(admin, periods, "vi") for _ in range(101)]
    for request in requests:
        assert len(call(admin, "POST", f"/requests/{request}/offers")["offered"]) == 1
    page = call(ann, "GET", "/me/offers")
    assert [(offer["request_id"], len(offer["periods"])) for offer in page["items"]] == [
        (request, 100) for request in requests[:100]]
    assert len(call(ann, "GET", f"/me/offers?after={page['next']}")["items"]) == 1


def check_year_of_leave(admin):
    """A weekly appointment is filled, though all but one have blocked every day of its year."""
    add_many("blocked_date", "interpreter_id", "interpreter", f"""
      select 'i' || n, date '{FIRST_DAY}' + 400 + day
      from generate_series(2, {INTERPRETERS}) n, generate_series(0, 365) day""")
    check_weekly_request_goes_to_i1(admin, 400)


def check_year_of_bookings(admin):
    """The same, when all but one are booked on 200 days of its year."""
    run_sql(f"""
      insert into request (language, place, starts_at, ends_at, days, opened_by)
        select 'es', 'busy', start, start + interval '2378 hours', array[start::date], 'i' || n
        from generate_series(2, {INTERPRETERS}) n,
          unnest(array['{period(800, 15, 1)["starts_at"]}', '{period(900, 15, 1)["starts_at"]}']::timestamptz[]) start;
      analyze request""")
    add_many("period", "request_id", "request", """
      select id, starts_at + day * interval '24 hours', starts_at + (day * 24 + 2) * interval '1 hour'
      from request, generate_series(0, 99) day where place = 'busy'""")
    # The rule on margins would compare each of an interpreter's 100 periods with 100 others.
    run_sql("""
      alter table booking disable trigger user;
      insert into booking (request_id, interpreter_id, tier, expires_on, booked_by)
        select id, opened_by, 'certified', '9000-01-01', opened_by from request where place = 'busy';
      alter table booking enable trigger user;
      analyze booking""")
    check_weekly_request_goes_to_i1(admin, 800)


def check_everyone_is_busy(admin, person, ann):
    """With that year's bookings on file, a lower tier passes over everyone, and each list is read."""
    periods = [period(1000 + n, 15, 1) for n in range(99)] + [period(996, 15, 1)]
    request = open_request(admin, periods)
    booking = book(admin, request, person)
    passed_over = call(admin, "GET", f"/bookings/{booking}")["passed_over"]
    assert len({entry["busy_with"] for entry in passed_over}) == INTERPRETERS

    assert listed(admin, "busy_canceled=true") == listed(admin, "at_risk=true") == []
    call(admin, "POST", f"/bookings/{passed_over[-1]['busy_with']}/cancel")
    call(ann, "PUT", "/me/hours", {"hours": []})
    assert listed(admin, "busy_canceled=true&at_risk=true") == [booking]
    run_sql("update weekly_hours set until_minute = 1 where interpreter_id <> 'i1'")
    assert len(listed(admin, "at_risk=true")) == 100
    run_sql("update weekly_hours set until_minute = 1440")


def listed(admin, query):
    return [booking["id"] for booking in call(admin, "GET", f"/bookings?{query}")["items"]]


def check_weekly_request_goes_to_i1(admin, first_day):
    request = open_request(admin, [period(first_day + 7 * week, 15, 1) for week in range(53)])
    available = call(admin, "GET", f"/requests/{request}/available")
    assert [person["id"] for person in available["certified"]] == ["i1"]
    book(admin, request, "i1")


def book_at_once(admin, choices):
    calls = [(admin, f"/requests/{request}/booking", {"interpreter_id": person}) for request, person in choices]
    return sorted(status for status, _ in at_once(calls))


def check_races(admin):
    requests = [open_request(admin, [period(1, 15, 2)]) for _ in range(8)]
    statuses = book_at_once(admin, [(request, "i1") for request in requests])
    assert statuses == [201] + [409] * 7, statuses

    requests = [open_request(admin, [period(2, 15, 2)]) for _ in range(8)]
    statuses = book_at_once(admin, [(request, f"i{n + 1}") for n, request in enumerate(requests)])
    assert statuses == [201] * 8, statuses


with office() as admin:
    add_certified_roster()
    person, ann = add_screened_interpreter(admin)
    check_largest_request(admin, person, ann)
    check_races(admin)
    check_full_page_of_offers(admin, ann)
    check_year_of_bookings(admin)
    check_everyone_is_busy(admin, person, ann)
    check_year_of_leave(admin)
    check_long_log(admin, *check_largest_offer(admin, person))
