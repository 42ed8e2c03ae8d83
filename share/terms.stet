// What an offer is made of. A form shows the message that follows each `where`.
import json { Json }

// US dollars, exact to the cent.
pub type Money = Decimal(2)

// Leaves out the cents if there are none.
pub fn dollars(amount: Money) -> Text {
  (whole, cents) = (amount.units / 100, amount.units % 100)
  if cents == 0 { "${whole.with_commas()}" } else { "${whole.with_commas()}.{cents.zero_pad(2)}" }
}

expect dollars(1_234_567) == "$1,234,567" and dollars(0.05) == "$0.05" and dollars(0) == "$0"

// These limits are far above any real offer. They keep the ranking's arithmetic exact.
pub type Cost = Money where 0 < it <= 100_000_000, "Enter an amount from $0.01 to $100,000,000."
pub type Paid = Money where 0 <= it <= 100_000_000, "Enter an amount from $0 to the whole cost."
pub type Beds = Int where 1 <= it <= 1_000, "Enter from 1 to 1,000 beds."
pub type Months = Int where 1 <= it <= 120, "Enter from 1 to 120 months."

pub type Name = Text
  where not it.is_blank() and it.char_count() <= 80, "Enter a name of up to 80 characters."

pub type Repair = Text
  where not it.is_blank() and it.char_count() <= 2_000,
    "Describe the repair in up to 2,000 characters."

pub table PropertyKind | label: Str {
  guesthouse           | "Guesthouse"
  apartment            | "Spare apartment"
}

// An owner's side of the bargain: these beds for these months, if the office pays for this repair.
pub data Terms {
  property: Name,
  kind: PropertyKind,
  area: Name,
  repair: Repair,
  estimate: Cost,
  beds: Beds,
  months: Months,
}

pub fn Terms.bed_months(self) -> Int { @beds * @months }

pub type Address = Text
  where not it.is_blank() and it.char_count() <= 200, "Enter an address of up to 200 characters."

pub type Phone = Text
  where it.bytes.any(byte => byte.is_digit()) and it.char_count() <= 40, "Enter a phone number."

// Where a damaged and perhaps empty house is, and how to reach its owner.
pub data Contact { address: Address, phone: Phone }

// The owner sets all of it, and whoever may see it is sent all of it.
pub Contact is Json

// All that an owner fills in.
pub data Details { terms: Terms, contact: Contact }
