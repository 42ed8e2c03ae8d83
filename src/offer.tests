import ./samples { palm_court }

fn moment(text: Str) -> Moment { time.parse(text) else panic("that's a time") }
fn day(text: Str) -> time.Date { time.Date.parse(text) else panic("that's a date") }
fn noon() -> Moment { moment("2027-03-01T12:00:00Z") }

fn offer_after(steps: [Step]) -> Offer {
  var offer = Offer { owner_id: "ann", terms: palm_court, made_at: noon() }
  for step in steps { offer = offer.after(step, noon()) }
  offer
}

test "an offer is accepted at its checked estimate, and not at the owner's" {
  expect offer_after([:check_estimate(9_000), :accept]).stage.accepted_cost() == 9_000
  expect offer_after([:accept]) fails e and e.message.contains("hasn't been checked yet")
}

test "extra months count only once the owner agrees" {
  countered = offer_after([:check_estimate(9_000), :counter(9)])
  expect countered.terms.months == 6 and countered.stage.held_cost() == 9_000
  expect countered.after(:accept, noon()) fails e and e.message.contains("waiting for its owner")
  expect countered.after(:agree, noon()).terms.months == 9

  reopened = countered.after(each(Step.decline, Step.take_back), noon())
  expect reopened.after(:accept, noon()).terms.months == 6
  expect reopened.after(:agree, noon()) fails _
}

test "a counter has to ask for more months" {
  expect offer_after([:check_estimate(9_000), :counter(each(5, 6))]) fails e
    and e.message == "Ask for more than the 6 offered."
}

test "an edited offer has to be checked again" {
  edited = offer_after([:check_estimate(9_000), :revise(Terms { ..palm_court, beds: 80 })])
  expect edited.stage is :submitted and edited.terms.beds == 80
}

test "the beds open between the day of the deal and a year from now" {
  accepted = offer_after([:check_estimate(9_000), :accept])
  for text in ["2027-03-01", "2028-03-01"] {
    expect accepted.after(:set_opening(day(text)), noon()).stage is :accepted(deal)
      and deal.opens == day(text)
  }

  for text in ["0001-01-01", "2027-02-28", "2028-03-02", "9999-12-31"] {
    expect accepted.after(:set_opening(day(text)), noon()) fails _
  }
}

test "an agreement can't be canceled while its beds have an opening day" {
  opened = offer_after([:check_estimate(9_000), :accept, :set_opening(day("2027-03-05"))])
  expect opened.after(:cancel, noon()) fails _
  expect opened.after(:set_opening(none), noon()).after(:cancel, noon()).stage is :canceled
}

test "an opening day can be corrected until the last night is over everywhere" {
  opened = offer_after([:check_estimate(9_000), :accept, :set_opening(day("2027-03-05"))])
  step = Step.set_opening(each(some(day("2027-10-01")), none))
  expect opened.after(step, moment("2027-09-05T11:59:59Z")).stage != opened.stage
  expect opened.after(step, moment("2027-09-05T12:00:00Z")) fails e
    and e.message.contains("The agreed months are over")
}

test "no step panics, and none reopens a closed offer" (steps: List<Step>) {
  var offer = offer_after([])
  for step in steps {
    next = offer.after(step, noon()) catch _ { continue }
    expect offer.stage is not :withdrawn | :turned_down | :canceled
    expect next.revision == offer.revision + 1
    offer = next
  }
}
