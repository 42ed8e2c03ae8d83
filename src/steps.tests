import calls { Edit }
import server/scenarios
import ../share/fund { Fund }
import ./account { joined }
import ./answers
import ./budget
import ./decisions
import ./main { play }
import ./offer_page
import ./offers
import ./samples {
  checked_offer, counter_new_offer, day, days_later, details, officer_with, palm_court_opening,
  race_statuses, seen, set_opening,
}

with scenarios

// Each offer ends up looking just as it did, so only its revision can tell.
test "no decision goes ahead on an offer that has changed since it was seen" {
  play(() => {
    (ann, olga) = (joined("ann"), officer_with(30_000))
    checked = seen(olga, checked_offer(ann, olga, 9_000))
    olga.send(Server.decisions.counter(checked, 9))
    countered = seen(olga, 1)
    ann.send(Server.answers.decline(countered))
    for call in [
      Server.decisions.accept(checked),
      Server.decisions.counter(checked, 9),
      Server.decisions.check_estimate(checked, 500),
      Server.decisions.turn_down(checked, "No."),
    ] {
      expect olga.send(call) fails e and e.code == "changed_elsewhere"
    }

    olga.send(Server.decisions.counter(seen(olga, 1), 9))
    expect olga.send(Server.decisions.take_back(countered)) fails e
      and e.code == "changed_elsewhere"
    for call in [
      Server.answers.agree(countered),
      Server.answers.decline(countered),
      Server.answers.withdraw(countered),
    ] {
      expect ann.send(call) fails e and e.code == "changed_elsewhere"
    }

    ann.send(Server.answers.agree(seen(ann, 1)))
    accepted = seen(olga, 1)
    olga.send(Server.decisions.set_opening(accepted, none))
    for call in [
      Server.decisions.cancel(accepted, 0, "Sold."),
      Server.decisions.set_opening(accepted, none),
    ] {
      expect olga.send(call) fails e and e.code == "changed_elsewhere"
    }
  })
}

test "an officer doesn't check an offer whose address has just changed" {
  play(() => {
    (ann, olga) = (joined("ann"), officer_with(30_000))
    version = seen(olga, ann.send(Server.offers.make(details())))
    _ = ann.send(Server.offers.revise(1, Edit.of(details(), details(address: "9 Hill Street"))))
    expect olga.send(Server.decisions.check_estimate(version, 9_000)) fails e
      and e.code == "changed_elsewhere"
  })
}

test "an owner changes the address as an officer accepts, and just one succeeds" {
  play(() => {
    (ann, olga) = (joined("ann"), officer_with(30_000))
    (version, moved) = (seen(olga, checked_offer(ann, olga, 12_000)), details(address: "Elsewhere"))
    statuses = race_statuses([
      olga.new_call(Server.decisions.accept(version)),
      ann.new_call(Server.offers.revise(1, Edit.of(details(), moved))),
    ])

    expect statuses.count(status => status == 200) == 1 and statuses.all(status => status < 500)
    page = ann.send(Server.offer_page.get(1))
    if statuses[0] == 200 {
      expect page.listed.stage is :accepted(_) and page.details == details()
    } else {
      expect page.listed.stage is :submitted and page.details == moved
    }
  })
}

test "an owner agrees as an officer takes the counter back, and just one succeeds" {
  play(() => {
    (ann, olga) = (joined("ann"), officer_with(30_000))
    counter_new_offer(ann, olga, 9_000, 9)
    version = seen(ann, 1)
    statuses = race_statuses([
      ann.new_call(Server.answers.agree(version)),
      olga.new_call(Server.decisions.take_back(version)),
    ])

    expect statuses.count(status => status == 200) == 1 and statuses.all(status => status < 500)
    (months, fund) =
      (ann.send(Server.offer_page.get(1)).listed.months, olga.send(Server.budget.current()))
    if statuses[0] == 200 {
      expect months == 9 and fund == Fund { budget: 30_000, accepted: 9_000 }
    } else {
      expect months == 6 and fund == Fund { budget: 30_000 }
    }
  })
}

test "an owner agrees to a new day as an officer takes the request back, and just one succeeds" {
  play(() => {
    palm_court_opening("03-01")
    (ann, olga) = days_later(2)
    set_opening(olga, "04-01")
    version = seen(ann, 1)
    statuses = race_statuses([
      ann.new_call(Server.answers.agree_opening(version)),
      olga.new_call(Server.decisions.take_back_opening(version)),
    ])

    expect statuses.count(status => status == 200) == 1 and statuses.all(status => status < 500)
    expect ann.send(Server.offer_page.get(1)).listed.stage is :accepted(deal)
      and deal.request is none
      and deal.opens == day(if statuses[0] == 200 { "04-01" } else { "03-01" })
  })
}
