// Runs of days, whose they are, and how each day-count method counts them.
import format
import json { Json }
import time { Date, epoch_day }
import ./ledger { Party }

// Both ends are included.
pub data Period { first: Date, last: Date } where first <= last, "ends before it begins"

pub type DayCount =
  | actual    // Every day on the calendar counts.
  | year_365  // February 29 isn't counted.
  | year_360  // Each month has 30 days: a 31st isn't counted, and February's last day makes it up.

table json_name(method: DayCount) -> Str {
  :actual   => "actual"
  :year_365 => "365"
  :year_360 => "360"
}

// A day count is always written in quotes, but 365 and 360 may be typed without them.
pub DayCount is Json {
  fn put_to(self, edit out: json.Out, _: format.Levels) { out.put_text(json_name(self)) }

  fn get_from<I: format.Reader of json.In>(edit input: I, _: format.Levels) -> DayCount? {
    if input.is_null() { return input.read_or_unfit(none, "is null") }
    typed = try input.json(value => json.unquote(value) else Text(value))
    method = DayCount.all.first_where(method => json_name(method) == typed)
    input.read_or_unfit(method, "must be actual, 365 or 360")
  }
}

// The moment that the house changes hands. `day_owner` has the day of the closing itself.
pub data Handover { date: Date, day_owner: Party }

pub spec fn Handover.owner_on(self, day: Date) -> Party {
  if day < @date { :seller } else if day > @date { :buyer } else { @day_owner }
}

pub spec fn has_day(period: Period?, day: Date) -> Bool {
  period is some(days) and days.first <= day <= days.last
}

// Returns the seller's days and the buyer's, with none for a party who has no days.
pub fn Handover.split(self, period: Period) -> (Period?, Period?) {
  // Each day of the period goes to the party who owns the house that day, and not to the other.
  claim every day: Date {
    has_day(result.0, day) == (has_day(period, day) and @owner_on(day) == :seller)
      and has_day(result.1, day) == (has_day(period, day) and @owner_on(day) == :buyer)
  }

  claim if result is (some(before), some(after)) {
    before.first == period.first
      and after.last == period.last
      and epoch_day(after.first) == epoch_day(before.last) + 1
  }

  buyer_from = @date.day_number() + if @day_owner is :seller { 1 } else { 0 }
  if buyer_from <= period.first.day_number() { return (none, period) }
  if buyer_from > period.last.day_number() { return (period, none) }
  (
    Period { first: period.first, last: Date.from_day_number(buyer_from - 1) },
    Period { first: Date.from_day_number(buyer_from), last: period.last },
  )
}

pub fn DayCount.count(self, period: Period) -> Int {
  claim 0 <= result <= 4_000_000
  claim if self is :actual {
    result == epoch_day(period.last) - epoch_day(period.first) + 1
  }

  @days_before(period.last) + @weight(period.last) - @days_before(period.first)
}

// What one day counts as. With `counts_add_up`, this settles the count of every period.
pub proof fn one_day_counts_as(method: DayCount, day: Date) {
  spec count = method.count(Period { first: day, last: day })
  spec is_leap_year = day.year % 4 == 0 and (day.year % 100 != 0 or day.year % 400 == 0)

  claim count == match (method, day.month, day.day) {
    (:year_365, 2, 29) => 0
    (:year_360, _, 31) => 0
    (:year_360, 2, 29) => 2
    (:year_360, 2, 28) if not is_leap_year => 3
    else => 1
  }
}

// No method loses or gains a day when a period is split, or counts two days as none.
pub proof fn counts_add_up(method: DayCount, before: Period, after: Period) {
  require epoch_day(after.first) == epoch_day(before.last) + 1
  claim method.count(before) + method.count(after)
    == method.count(Period { first: before.first, last: after.last })
  claim method.count(before) + method.count(after) > 0

  next_day_follows(method, before.last, after.first)
}

proof fn next_day_follows(method: DayCount, day: Date, next: Date) {
  require epoch_day(next) == epoch_day(day) + 1
  claim method.days_before(next) == method.days_before(day) + method.weight(day)
  claim method.weight(day) + method.weight(next) > 0
}

// How many days this one counts as.
fn DayCount.weight(self, day: Date) -> Int {
  match self {
    :actual => 1
    :year_365 => if day.month == 2 and day.day == 29 { 0 } else { 1 }
    :year_360 => if day.day == time.days_in_month(day.year, day.month) { 31 - day.day } else { 1 }
  }
}

// The days that are counted from a fixed origin up to the start of this one.
fn DayCount.days_before(self, day: Date) -> Int {
  match self {
    :actual => day.day_number()
    :year_365 => day.year * 365 + days_before_month[day.month - 1] + day.day
    :year_360 => day.year * 360 + day.month * 30 + day.day
  }
}

const days_before_month = [0, 31, 59, 90, 120, 151, 181, 212, 243, 273, 304, 334]
