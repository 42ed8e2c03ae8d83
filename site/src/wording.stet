// How amounts, counts, nights and changes are put into words, so that every screen has them alike.
import locale
import time
import ../../share/events { StayChange }
import ../../share/nights { Nights }
import ../../share/terms { Cost, Money, Months, dollars }

// A rate always has its cents, so that a column of them lines up.
pub fn rate(amount: Money) -> Text { locale.money(amount, "USD") }

pub fn beds(count: Int) -> Text { count.with_noun("bed", "beds") }
pub fn people(count: Int) -> Text { count.with_noun("person", "people") }
pub fn months(count: Int) -> Text { count.with_noun("month", "months") }

pub fn bed_months(count: Int) -> Text {
  if count == 1 { "1 bed-month" } else { "{count.with_commas()} bed-months" }
}

pub fn lodging(bed_count: Int, month_count: Int) -> Text {
  "{beds(bed_count)} for {months(month_count)}"
}

pub fn span(nights: Nights) -> Text { "{locale.date(nights.first)} to {locale.date(nights.last)}" }

// To follow its author's name. `which` tells the stay from others, as in "at Palm Court".
pub fn stay_change(what: StayChange, which: Str) -> Text {
  match what {
    :added(nights) => "added a stay {which}, {span(nights)}"
    :changed(was, now) => "changed the stay {which}, which was {span(was)} and is now {span(now)}"
    :removed(nights) => "removed the stay {which}, {span(nights)}"
    :resized(nights, was, now) =>
      "changed the stay {which} from {people(was)} to {people(now)}, {span(nights)}"
  }
}

pub fn nights_from(opens: time.Date?, agreed: Months) -> Text {
  day = opens else return "{months(agreed)} from a day that the office will set later"
  span(Nights(day, agreed))
}

// What a request would do, to follow "asks to".
pub fn day_change(opens: time.Date?) -> Text {
  day = opens else return "clear the opening day"
  "move the opening day to {locale.date(day)}"
}

// Both figures, for wherever a checked estimate is below the owner's. `whose` is as in "your".
pub fn lower_figure(cost: Cost, estimate: Cost, whose: Str) -> Text {
  "{dollars(cost)} instead of {whose} estimate of {dollars(estimate)}"
}
