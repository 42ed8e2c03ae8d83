// How amounts are written, so that every screen writes them alike.
import locale
import ../../share/nights { Nights }
import ../../share/terms { Money }

// A rate always has its cents, so that a column of them lines up.
pub fn rate(amount: Money) -> Text { locale.money(amount, "USD") }

pub fn beds(count: Int) -> Text { count.with_noun("bed", "beds") }
pub fn months(count: Int) -> Text { count.with_noun("month", "months") }

pub fn bed_months(count: Int) -> Text {
  if count == 1 { "1 bed-month" } else { "{count.with_commas()} bed-months" }
}

pub fn lodging(bed_count: Int, month_count: Int) -> Text {
  "{beds(bed_count)} for {months(month_count)}"
}

pub fn span(nights: Nights) -> Text { "{locale.date(nights.first)} to {locale.date(nights.last)}" }
