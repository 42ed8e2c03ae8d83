// How amounts are written, so that every screen writes them alike.

pub fn beds(count: Int) -> Text { count.with_noun("bed", "beds") }
pub fn months(count: Int) -> Text { count.with_noun("month", "months") }

pub fn lodging(bed_count: Int, month_count: Int) -> Text {
  "{beds(bed_count)} for {months(month_count)}"
}
