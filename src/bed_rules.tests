import ../share/stage { DayRequest, Deal }
import ./rule_samples { deal, editing_stays, saved, stay }
import ./samples { day }

test "no stay is outside the agreed nights, or those that its owner is asked for" {
  rule = "no stay is outside the agreed nights, or those that its owner is asked for"
  expect editing_stays(it => it.set(1, "b", stay(2, 3, "03-01", "08-31"))) == saved
  expect editing_stays(it => it.set(1, "b", stay(2, 3, "02-28", "03-01"))) == rule
  expect editing_stays(it => it.set(1, "a", stay(1, 5, "04-01", "09-01"))) == rule
  expect editing_stays(it => it.set(2, "b", stay(2, 3, "04-01", "08-31"))) == saved
  expect editing_stays(it => it.set(2, "b", stay(2, 3, "03-31", "08-31"))) == rule

  expect editing_stays(it => it.step(:set_opening, Deal { ..deal(), opens: day("04-01") })) == saved
  opens = each(some(day("04-02")), some(day("2026-12-10")), none)
  expect editing_stays(it => it.step(:set_opening, Deal { ..deal(), opens })) == rule
  asking = Deal { ..deal(), opens: day("03-01"), request: DayRequest { opens } }
  expect editing_stays(it => it.step(:request_opening, asking)) == rule
}

test "on no night does an agreement hold more people than its beds" {
  rule = "on no night does an agreement hold more people than its beds"
  expect editing_stays(it => it.set(1, "c", stay(3, 4, "05-01", "05-31"))) == saved
  expect editing_stays(it => it.set(1, "c", stay(3, 4, "04-30", "05-31"))) == rule
  expect editing_stays(it => it.set(1, "c", stay(3, 4, "03-01", each("04-01", "05-31")))) == rule
}

test "no household has two stays on one night" {
  rule = "no household has two stays on one night"
  expect editing_stays(it => it.set(2, "b", stay(1, 5, "05-01", "05-31"))) == saved
  expect editing_stays(it => it.set(2, "b", stay(1, 5, each("04-01", "04-30"), "05-31"))) == rule
}
