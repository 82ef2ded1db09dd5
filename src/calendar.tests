import tzdata
import ./testing/times { date, period }

fn named_zone(name: Str) -> Zone { tzdata.load(name) else panic("that's a zone") }

fn in_chicago(start: Str, end: Str) -> Assignment {
  Assignment([period(start, end)], named_zone("America/Chicago"))
}

test "the last day goes by the local clock" {
  expect in_chicago("2027-03-03T01:00:00Z", "2027-03-03T02:00:00Z").last_day == date("2027-03-02")
}

test "an assignment that ends at midnight doesn't reach the next day" {
  start = "2027-03-02T22:00:00-06:00"
  expect in_chicago(start, "2027-03-03T00:00:00-06:00").last_day == date("2027-03-02")
  expect in_chicago(start, "2027-03-03T00:00:00.000001-06:00").last_day == date("2027-03-03")
}

test "periods may be in any order" {
  periods = [
    period("2027-03-04T09:00:00Z", "2027-03-04T10:00:00Z"),
    period("2027-03-02T09:00:00Z", "2027-03-02T10:00:00Z"),
  ]

  assignment = Assignment(periods, Zone.new_utc())
  expect assignment.days().sorted() == [date("2027-03-02"), date("2027-03-04")]
    and assignment.last_day == date("2027-03-04")
}

test "the hour that the clocks skip isn't needed, and the one that they repeat is" {
  spring = in_chicago("2027-03-14T01:00:00-06:00", "2027-03-14T04:00:00-05:00")
  expect spring.stretches.map(stretch => (stretch.from, stretch.until)) == [(60, 120), (180, 240)]

  fall = in_chicago("2027-11-07T01:30:00-05:00", "2027-11-07T01:15:00-06:00")
  expect fall.stretches.map(stretch => (stretch.from, stretch.until)) == [(90, 120), (60, 75)]
}

test "windows that touch cover a stretch, and a gap of a minute doesn't" {
  stretch = Stretch { day: date("2027-03-02"), weekday: :tuesday, from: 600, until: 840 }
  morning = Window { weekday: :tuesday, from: 600, until: 720 }
  expect covers([Window { weekday: :tuesday, from: 720, until: 840 }, morning], stretch)
  expect not covers([Window { weekday: :tuesday, from: 721, until: 840 }, morning], stretch)
  expect not covers([Window { weekday: :monday, from: 720, until: 840 }, morning], stretch)
}

type Length = Int where 1 <= it <= 3000

// Santiago's clocks change at midnight, and Lord Howe's by half an hour.
test "stretches hold just the minutes that the clock shows" (lead: Length, length: Length) {
  local = named_zone(each("America/Chicago", "America/Santiago", "Australia/Lord_Howe"))
  change = local.next_change(date(each("2027-01-01", "2027-07-01")).start_of_day())
    else panic("these zones change their clocks")

  starts_at = change - 1m * lead
  var found = List<(Date, Int)>()
  for stretch in stretches_of(Period { starts_at, ends_at: starts_at + 1m * length }, local) {
    expect Int(stretch.weekday) + 1 == stretch.day.weekday()
    for minute in stretch.from..stretch.until { found.push((stretch.day, minute)) }
  }

  expect found == List.filled_by(length, passed => {
    clock = local.to_local(starts_at + 1m * passed)
    (clock.date, clock.time.ms_since_midnight() / 60_000)
  })
}
