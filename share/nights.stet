// Nights and days: those that an agreement or a stay covers, and those that are over.
import time
import ./terms { Months }

pub data Nights { first: time.Date, last: time.Date }

// The months are calendar months, so six from March 5 end with the night of September 4.
pub fn Nights.new(opens: time.Date, months: Months) -> Nights {
  last = opens.plus_months(months)?.plus_days(-1) else panic("an opening day is within a year")
  Nights { first: opens, last }
}

// The server doesn't know the office's time zone, so a day is over only once it's over in all.
pub fn is_over(day: time.Date, now: Moment) -> Bool { day < time.date(now - 12h) }

// Whether it has begun in any time zone.
pub fn has_begun(day: time.Date, now: Moment) -> Bool { day <= time.date(now + 14h) }

// Whether a household has gone home by that night. It has a `last_night` only while it's closed,
// and until then it needs beds as an open one does.
pub fn has_left_by(last_night: time.Date?, night: time.Date) -> Bool {
  last_night is some(last) and last < night
}

// A day as the server writes it in a refusal.
pub fn in_words(day: time.Date) -> Text {
  "{time.month_names[day.month - 1]} {day.day}, {day.year}"
}

pub fn Nights.has(self, day: time.Date) -> Bool { @first <= day <= @last }
pub fn Nights.covers(self, inner: Nights) -> Bool { @first <= inner.first and inner.last <= @last }
