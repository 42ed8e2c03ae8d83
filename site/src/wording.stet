// How amounts are written, so that every screen writes them alike.
import locale
import ../../share/terms { Money }

// Leaves out the cents if there are none.
pub fn dollars(amount: Money) -> Text {
  locale.money(amount, "USD", decimals: if amount.units % 100 == 0 { 0 } else { 2 })
}

pub fn beds(count: Int) -> Text { count.with_noun("bed", "beds") }
pub fn months(count: Int) -> Text { count.with_noun("month", "months") }

pub fn lodging(bed_count: Int, month_count: Int) -> Text {
  "{beds(bed_count)} for {months(month_count)}"
}
