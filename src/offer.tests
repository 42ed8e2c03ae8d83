import ./samples { day, estimated_at, palm_court }

fn moment(text: Str) -> Moment { time.parse(text) else panic("that's a time") }
fn noon() -> Moment { moment("2027-03-01T12:00:00Z") }

fn offer_after(steps: [Step]) -> Offer {
  var offer = Offer { owner_id: "ann", terms: estimated_at(8_000), made_at: noon() }
  for step in steps { offer = offer.after(step, noon()) }
  offer
}

test "an offer is accepted at its checked estimate, and not at the owner's" {
  expect offer_after([:check_estimate(9_000), :accept]).stage.accepted_cost() == 9_000
  expect offer_after([:accept]) fails e and e.message.contains("hasn't been checked yet")
}

test "extra months count only once the owner agrees" {
  countered = offer_after([:check_estimate(9_000), :counter(9)])
  expect countered.terms.months == 6 and countered.stage.held_cost() == 9_000
  expect countered.after(:accept, noon()) fails e and e.message.contains("waiting for its owner")
  expect countered.after(:agree, noon()).terms.months == 9

  reopened = countered.after(each(Step.decline, Step.take_back), noon())
  expect reopened.after(:accept, noon()).terms.months == 6
  expect reopened.after(:agree, noon()) fails _
}

test "a counter has to ask for more months" {
  expect offer_after([:check_estimate(9_000), :counter(each(5, 6))]) fails e
    and e.message == "Ask for more than the 6 offered."
}

test "an edited offer has to be checked again" {
  edited = offer_after([:check_estimate(9_000), :revise(Terms { ..palm_court, beds: 80 })])
  expect edited.stage is :submitted and edited.terms.beds == 80
}

test "the beds open between the day of the deal and a year from now" {
  accepted = offer_after([:check_estimate(9_000), :accept])
  for text in ["2027-03-01", "2028-03-01"] {
    expect accepted.after(:set_opening(day(text)), noon()).stage is :accepted(deal)
      and deal.opens == day(text)
  }

  for text in ["0000-01-01", "0001-01-01", "2027-02-28", "2028-03-02", "9999-12-31"] {
    expect accepted.after(:set_opening(day(text)), noon()) fails _
  }
}

test "a day can be set or asked for until its last night is over everywhere" {
  (offer, step) = each(
    (offer_after([:check_estimate(12_000), :accept]), Step.set_opening(day("2027-03-02"))),
    (opening_on_march_5(), Step.request_opening(day("2027-03-02"))),
  )

  expect offer.after(step, moment("2027-09-02T11:59:59Z")).stage != offer.stage
  expect offer.after(step, moment("2027-09-02T12:00:00Z")) fails e
    and e.message.contains("September 1, 2027")
}

test "an agreement can't be canceled while its beds have an opening day" {
  opened = offer_after([:check_estimate(9_000), :accept, :set_opening(day("2027-03-05"))])
  expect opened.after(:cancel(0), noon()) fails _
  expect opened.after(:set_opening(none), noon()).after(:cancel(0), noon()).stage is :canceled
}

fn opening_on_march_5() -> Offer {
  offer_after([:check_estimate(12_000), :accept, :set_opening(day("2027-03-05"))])
}

test "an opening day can be set until it's over everywhere, and from then on only asked for" {
  (opened, new_day) = (opening_on_march_5(), each(some(day("2027-10-01")), none))
  (in_time, too_late) = (moment("2027-03-06T11:59:59Z"), moment("2027-03-06T12:00:00Z"))
  expect opened.after(:set_opening(new_day), in_time).stage is :accepted(deal)
    and deal.opens == new_day
  expect opened.after(:request_opening(new_day), in_time) fails _
  expect opened.after(:set_opening(new_day), too_late) fails _
  expect opened.after(:request_opening(new_day), too_late).stage is :accepted(deal)
    and deal.opens == day("2027-03-05")
    and deal.request == DayRequest { opens: new_day }
}

test "a request is for another day, between the day of the deal and a year from now" {
  step = Step.request_opening(day(each("2027-02-28", "2027-03-05", "2028-04-02", "9999-12-31")))
  expect opening_on_march_5().after(step, moment("2027-04-01T12:00:00Z")) fails _
}

test "a request can be made and answered until the last night is over everywhere" {
  request = Step.request_opening(each(some(day("2027-10-01")), none))
  asked = opening_on_march_5().after(request, moment("2027-04-01T12:00:00Z"))
  (offer, step) = each(
    (opening_on_march_5(), request),
    (asked, Step.agree_opening),
    (asked, Step.decline_opening),
    (asked, Step.take_back_opening),
  )

  expect offer.after(step, moment("2027-09-05T11:59:59Z")).stage != offer.stage
  expect offer.after(step, moment("2027-09-05T12:00:00Z")) fails e
    and e.message.contains("The agreed months are over")
}

test "no step panics, and none reopens a closed offer" (steps: List<Step>) {
  var offer = offer_after([])
  for step in steps {
    next = offer.after(step, noon()) catch _ { continue }
    expect offer.stage is not :withdrawn | :turned_down | :canceled
    expect next.revision == offer.revision + 1
    offer = next
  }
}
