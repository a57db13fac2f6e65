fn date(text: Str) -> Date { Date.read(text) else panic("that's a date") }

fn period(first: Str, last: Str) -> Period { Period { first: date(first), last: date(last) } }

fn counts(first: Str, last: Str) -> List<Int> {
  DayCount.all.map(method => method.count(period(first, last)))
}

test "each method counts the days in its own way" {
  expect counts("2027-01-01", "2027-12-31") == [365, 365, 360]
  expect counts("2028-01-01", "2028-12-31") == [366, 365, 360]
  expect counts("2027-01-01", "2027-06-14") == [165, 165, 164]
  expect counts("2027-02-01", "2027-02-28") == [28, 28, 30]
  expect counts("2028-02-01", "2028-02-28") == [28, 28, 28]
  expect counts("2028-02-29", "2028-02-29") == [1, 0, 2]
  expect counts("2027-01-31", "2027-01-31") == [1, 1, 0]
  expect counts("0000-01-01", "9999-12-31") == [3_652_425, 3_650_000, 3_600_000]
}

test "the day of the closing goes to the party who was chosen" {
  june = period("2027-06-01", "2027-06-30")
  expect Handover { date: date("2027-06-15"), day_owner: :buyer }.split(june)
    == (period("2027-06-01", "2027-06-14"), period("2027-06-15", "2027-06-30"))
  expect Handover { date: date("2027-06-15"), day_owner: :seller }.split(june)
    == (period("2027-06-01", "2027-06-15"), period("2027-06-16", "2027-06-30"))
  expect Handover { date: june.first, day_owner: :buyer }.split(june) == (none, june)
  expect Handover { date: june.last, day_owner: :seller }.split(june) == (june, none)
}

test "a closing can be on the calendar's first or last day" {
  always = period("0000-01-01", "9999-12-31")
  expect Handover { date: always.first, day_owner: :buyer }.split(always) == (none, always)
  expect Handover { date: always.last, day_owner: :seller }.split(always) == (always, none)
}

test "wherever a period is split, the two counts add up to its own" {
  whole = period("2027-01-31", "2029-03-01")
  method = each(DayCount.all)
  for day in whole.first.through(whole.last)[1..] {
    (some(before), some(after)) =
      Handover { date: day, day_owner: :buyer }.split(whole) else panic("both have days")
    expect method.count(before) + method.count(after) == method.count(whole)
  }
}

fn read_count(written: Str) -> DayCount? { json.try_decode<DayCount>(written) }

test "each method is printed in quotes, and is read back without them if it's a number" {
  method = each(DayCount.all)
  printed = json.encode(method)
  name = json.unquote(printed) else panic("that's in quotes")
  expect read_count(printed) == method
  if name.to_int() is not none { expect read_count(name) == method }
}

test "quotes don't change which day count a number is, or whether it's one" (drawn: Int) {
  expect read_count("{drawn}") == read_count("\"{drawn}\"")
  for days in 0..1000 { expect read_count("{days}") == read_count("\"{days}\"") }
}
