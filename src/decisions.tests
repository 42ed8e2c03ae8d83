import test_tabs { BrowserTab, css }
import server/scenarios { TestClient, becomes_true, wait }
import ../share/stage { Action }
import ../share/terms { Money }
import ./account { joined, signed_in }
import ./main { play }
import ./people { invited }
import ./samples {
  accept_new_offer, checked_offer, counter_new_offer, details, estimated_at, four_offers, officer,
  officer_with, seen,
}
import ./offers
import ./budget
import ./answers
import ./offer_page

with scenarios, test_tabs

test "an officer checks an estimate, and accepts the offer from the ranking" {
  play(() => {
    (ann, olga) = (joined("ann"), officer_with(30_000))
    _ = ann.send(Server.offers.make(details()))
    tab = olga.open_tab("/?show=to_check")
    tab.click("Review Palm Court")
    tab.click("Check the estimate")
    expect tab.value("Checked estimate in dollars") == "12000.00"
    tab.type("Checked estimate in dollars", "14,400")
    tab.click("Save the check")
    tab.click("Check again")
    expect tab.value("Checked estimate in dollars") == "14400.00"
    tab.click("Not now")
    tab.click("Board")
    tab.click("Accept Palm Court")
    expect tab.has_text(
      css("dialog"),
      "gets 8 beds for 6 months. That's $300.00 per bed per month.",
    )
    expect tab.is_visible("This leaves $15,600 of the budget.")
    tab.click("Accept for $14,400")
    expect tab.is_visible("Palm Court is accepted.") and tab.count(css("dialog")) == 0
    expect tab.texts(css(".stats dd"))[..4] == ["$30,000", "$14,400", "$0", "$15,600"]
  })
}

test "an officer who goes out of order is told which offers would lose their mark" {
  play(() => {
    (ann, olga) = (joined("ann"), officer_with(30_000))
    four_offers(ann, olga)
    tab = olga.open_tab("/")
    tab.click("Accept Hill House")
    expect tab.is_visible("This leaves $18,000 of the budget, so Sea View would no longer fit.")
  })
}

test "an officer on a bad line can't go out of order before they've been told what that costs" {
  play(() => {
    (ann, olga) = (joined("ann"), officer_with(30_000))
    four_offers(ann, olga)
    tab = olga.open_tab("/")
    tab.set_network(:lost_request(1), only: "/_calls/outlook/of_offer")
    tab.click("Accept Hill House")
    expect tab.is_disabled("Accept for $12,000")
    expect becomes_true(10s, () => tab.has_text(css("dialog"), "Sea View would no longer fit."))
    tab.click("Accept for $12,000")
    expect olga.send(Server.budget.current()).accepted == 12_000
  })
}

test "no dialog that spends money can be sent until it says what's left" {
  play(() => {
    (ann, olga) = (joined("ann"), officer_with(30_000))
    four_offers(ann, olga)
    (address, opener) = each(
      ("/", "Accept Hill House"),
      ("/", "Counter Hill House"),
      ("/offers/2", "Accept"),
      ("/offers/2", "Counter"),
    )

    tab = olga.open_tab(address)
    tab.set_network(each(:lost_request(3), :lost_reply(1)), only: "/_calls/outlook/of_offer")
    tab.click(opener)
    for _ in 0..20 {
      is_told = tab.has_text(css("dialog"), "This leaves $18,000 of the budget, so Sea View")
      expect tab.is_disabled(css("dialog footer button:last-child")) == not is_told
      wait(1s)
    }

    expect not tab.is_disabled(css("dialog footer button:last-child"))
  })
}

test "a counter shows the rate and the place that it would give" {
  play(() => {
    (ann, olga) = (joined("ann"), officer_with(30_000))
    four_offers(ann, olga)
    tab = olga.open_tab("/")
    tab.click("Counter Garden Flat")
    expect tab.is_visible("That would be $375.00 per bed per month, which ranks number 4.")

    // It would tie with two others, and was made before them.
    tab.type("Months in all", "6")
    expect tab.is_visible("That would be $250.00 per bed per month, which ranks number 2.")
    tab.type("Months in all", "3")
    tab.click("Send the counter")
    expect tab.is_visible("Ask for more than the 3 offered.")
    tab.type("Months in all", "6")
    tab.click("Send the counter")
    expect tab.is_visible("Asked for 6 months") and not tab.is_visible("Accept Garden Flat")
  })
}

test "an officer whose colleague has just spent the money is told what remains" {
  play(() => {
    (ann, olga, omar) = (joined("ann"), officer_with(30_000), officer("omar"))
    four_offers(ann, olga)
    tab = olga.open_tab("/")
    tab.click("Accept Sea View")
    tab.set_network(:late_request(2s))
    tab.click("Accept for $20,000")
    omar.send(Server.decisions.accept(seen(omar, 2)))
    wait(10s)
    expect tab.has_text(
      css(".form-error"),
      "costs $20,000, but only $18,000 of the budget remains.",
    )
    expect tab.is_disabled("Accept for $20,000")
    expect omar.send(Server.budget.current()).accepted == 12_000
  })
}

test "an officer doesn't accept at an estimate that a colleague has just changed" {
  play(() => {
    (ann, olga, omar) = (joined("ann"), officer_with(30_000), officer("omar"))
    number = checked_offer(ann, olga, 8_000)
    as_it_was = seen(olga, number)
    tab = olga.open_tab("/")
    tab.click("Accept Palm Court")
    omar.send(Server.decisions.check_estimate(as_it_was, 28_000))
    wait(2s)
    tab.click("Accept for $28,000")
    expect tab.has_text(css("dialog"), "has changed since")
    expect olga.send(Server.decisions.accept(as_it_was)) fails e and e.code == "changed_elsewhere"
    expect omar.send(Server.budget.current()).accepted == 0
  })
}

test "an offer is paid for once, whatever the network does" {
  play(() => {
    (ann, olga) = (joined("ann"), officer_with(30_000))
    tab = olga.open_tab("/offers/{checked_offer(ann, olga, 8_000)}")
    tab.click("Accept")
    tab.set_network(each(:lost_request(1), :lost_reply(1), :repeat(5s)))
    tab.click("Accept for $8,000")
    wait(45s)
    expect olga.send(Server.budget.current()).accepted == 8_000
    expect tab.count(css("dialog")) == 0 and tab.count(css(".timeline li")) == 3
  })
}

test "an owner who becomes an officer can't decide their own offer" {
  play(() => {
    ((ann, ann_id), olga) = (invited("ann"), officer_with(30_000))
    number = checked_offer(ann, olga, 8_000)
    expect ann.send(Server.decisions.accept(seen(ann, number))) fails e and e.kind is :forbidden

    signed_in("admin").send(Server.people.set_role(ann_id, :officer))
    tab = ann.open_tab("/")
    expect tab.is_visible("Your own offer") and not tab.is_visible("Accept Palm Court")
    version = seen(ann, number)
    for call in [
      Server.decisions.accept(version),
      Server.decisions.counter(version, 9),
      Server.decisions.check_estimate(version, 1),
    ] {
      expect ann.send(call) fails e and e.message.contains("another officer has to do that")
    }
  })
}

test "an officer takes back a counter, and turns the offer down with a reason" {
  play(() => {
    (ann, olga) = (joined("ann"), officer_with(30_000))
    counter_new_offer(ann, olga, 9_000, 9)
    tab = olga.open_tab("/offers/1")
    tab.click("Take back the counter")
    tab.click("Take it back")
    expect olga.send(Server.budget.current()).held == 0
    expect olga.send(Server.decisions.turn_down(seen(olga, 1), " ")) fails e
      and e.message == "Give the owner a reason."
    tab.click("Turn down")
    tab.type("Reason, for the owner", "It's in the flood zone.")
    tab.click("Turn it down")
    home = ann.open_tab("/offers/1")
    expect home.is_visible("Turned down") and home.is_visible("It's in the flood zone.")
  })
}

test "canceling an agreement before anything is paid puts its money back" {
  play(() => {
    (ann, olga) = (joined("ann"), officer_with(30_000))
    accept_new_offer(ann, olga, 9_000)
    tab = olga.open_tab("/offers/1")
    tab.click("Cancel the agreement")
    tab.type("Paid out so far in dollars", "0")
    tab.type("Reason, for the owner", "The house was sold.")
    tab.click("Cancel it")
    expect tab.is_visible("Canceled") and olga.send(Server.budget.current()).remaining() == 30_000
  })
}

test "what the builder was paid can't be spent again by canceling" {
  play(() => {
    (ann, olga) = (joined("ann"), officer_with(30_000))
    accept_new_offer(ann, olga, 12_000)
    tab = olga.open_tab("/offers/1")
    tab.click("Cancel the agreement")
    tab.type("Reason, for the owner", "The builder left, with $5,000.")
    tab.click("Cancel it")
    expect olga.send(Server.budget.current()).remaining() == 18_000

    tab.type("Paid out so far in dollars", "12,000.01")
    tab.click("Cancel it")
    expect tab.is_visible("Enter an amount from $0 to $12,000.")
    tab.type("Paid out so far in dollars", "5,000")
    tab.click("Cancel it")
    expect tab.is_visible("Canceled") and olga.send(Server.budget.current()).remaining() == 25_000
    expect tab.is_visible("olga canceled the agreement, with $5,000 counted as paid out.")
    tab.click("Budget")
    expect tab.texts(css(".stats dd")) == ["$30,000", "$0", "$0", "$5,000", "$25,000"]
    expect tab.attribute(css(".fund-bar .paid"), "style") == "width: 16.6%;"
  })
}

test "an officer who is about to accept is told that the owner has withdrawn" {
  play(() => {
    (ann, olga) = (joined("ann"), officer_with(30_000))
    tab = olga.open_tab("/offers/{checked_offer(ann, olga, 9_000)}")
    tab.click("Accept")
    ann.send(Server.answers.withdraw(seen(ann, 1)))
    wait(2s)
    expect tab.has_text(css("dialog"), "Palm Court is now Withdrawn")
    tab.click("Look at it again")
    expect tab.is_visible("The owner withdrew this offer.") and tab.count(css("dialog")) == 0
  })
}

test "an officer whose Accept is overtaken by a withdrawal is told, though its row has gone" {
  play(() => {
    (ann, olga) = (joined("ann"), officer_with(30_000))
    number = checked_offer(ann, olga, 9_000)
    tab = olga.open_tab("/")
    tab.click("Accept Palm Court")
    tab.set_network(:late_request(2s))
    tab.click("Accept for $9,000")
    ann.send(Server.answers.withdraw(seen(ann, number)))
    expect becomes_true(
      10s,
      () => tab.has_text(css("body"), "This offer has changed since you saw it."),
    )
    expect not tab.is_visible("Palm Court is accepted.")
  })
}

// Each first list takes a new offer to a stage. The second is what others then do to it.
const detours: List<(List<Action>, List<Action>)> = [
  ([], [:revise]),
  ([], [:check_estimate, :revise]),
  ([:check_estimate], [:check_estimate]),
  ([:check_estimate], [:revise, :check_estimate]),
  ([:check_estimate], [:counter, :decline, :check_estimate]),
  ([:check_estimate, :counter], [:take_back, :counter]),
  ([:check_estimate, :counter], [:decline, :revise, :check_estimate, :counter]),
  ([:check_estimate, :accept], [:set_opening]),
  ([:check_estimate, :accept, :set_opening], [:request_opening, :decline_opening]),
  (
    [:check_estimate, :accept, :set_opening, :request_opening],
    [:take_back_opening, :request_opening],
  ),
]

// Takes a step with figures that the offer hasn't had before.
fn take_step(owner: TestClient, colleague: TestClient, number: Int, action: Action) {
  version = seen(owner, number)
  fresh = version.value.revision
  match action {
    :revise => {
      was = owner.send(Server.offer_page.get(number)).details
      next = details(
        terms: terms.Terms { ..was.terms, beds: fresh, months: fresh },
        address: was.contact.address,
      )
      _ = owner.send(Server.offers.revise(number, calls.Edit.of(was, next)))
    }
    :check_estimate =>
      colleague.send(Server.decisions.check_estimate(version, Money.units(100_000 * fresh)))
    :counter => colleague.send(Server.decisions.counter(version, 6 + fresh))
    :decline => owner.send(Server.answers.decline(version))
    :take_back => colleague.send(Server.decisions.take_back(version))
    :withdraw => owner.send(Server.answers.withdraw(version))
    :turn_down => colleague.send(Server.decisions.turn_down(version, "No."))
    :accept => colleague.send(Server.decisions.accept(version))
    :set_opening | :request_opening => {
      :accepted(deal) = owner.send(Server.offer_page.get(number)).listed.stage else panic("no deal")
      day = time.date(deal.made_at).plus_days(if action is :set_opening { 0 } else { fresh })
      colleague.send(Server.decisions.set_opening(version, day))
    }
    :decline_opening => owner.send(Server.answers.decline_opening(version))
    :take_back_opening => colleague.send(Server.decisions.take_back_opening(version))
    else => panic("no detour has that step")
  }
}

fn press_main_button(tab: BrowserTab) {
  if tab.count(css("dialog textarea")) > 0 { tab.type(css("dialog textarea"), "A reason.") }
  if tab.count(css("dialog [name=paid]")) > 0 { tab.type(css("dialog [name=paid]"), "0") }
  tab.click(css("dialog footer button:last-child"))
}

test "whichever dialog is open, the first press after someone else's change decides nothing" {
  set_time_limit(3m)
  (lead_up, detour) = copy detours[each(0..detours.size)]
  pause = each(0s, 3s)  // Whether the page gets to draw each stage on the way.
  play(() => {
    (ann, olga, omar) = (joined("ann"), officer_with(1_000_000), officer("omar"))
    for side, person in [ann, olga] {
      for index in 0..Action.all.size {
        number = ann.send(
          Server.offers.make(details(terms: estimated_at(1_000), address: "{side}{index} Bay Road"))
        )
        for action in lead_up {
          take_step(ann, omar, number, action)
          if action is :set_opening { wait(48h) }  // So that the day is over.
        }

        action = copy person.send(Server.offer_page.get(number)).actions.get(index) else break
        if action is :revise { continue }  // That has a screen of its own.

        tab = person.open_tab("/offers/{number}")
        tab.click(css(".actions > button:nth-child({index + 1})"))
        for step in detour {
          take_step(ann, omar, number, step)
          wait(pause)
        }

        wait(3s)
        before_press = seen(ann, number).value
        press_main_button(tab)
        expect seen(ann, number).value == before_press
        tab.close()
      }
    }
  })
}

// What others do to a ranked offer, and what an open dialog then has to say.
const departures: List<(List<Action>, Text)> = [
  ([:withdraw], "is now Withdrawn"),
  ([:turn_down], "is now Turned down"),
  ([:accept], "is now Accepted"),
  ([:counter], "is now Countered"),
  ([:revise], "is now Not checked yet It's waiting for a check."),
  ([:revise, :withdraw], "is now Withdrawn"),
  ([:revise, :check_estimate], "is now Ranked"),
]

test "a dialog on the board says where its offer has gone, just as on the offer's own page" {
  set_time_limit(2m)
  (steps, news) = copy departures[each(0..departures.size)]
  opener = each("Accept", "Counter")
  play(() => {
    (ann, olga, omar) = (joined("ann"), officer_with(30_000), officer("omar"))
    number = checked_offer(ann, olga, 1_000)
    (board, page) = (olga.open_tab("/"), olga.open_tab("/offers/{number}"))
    board.click("{opener} Palm Court")
    page.click(opener)
    for step in steps {
      take_step(ann, omar, number, step)
      wait(3s)
    }

    before_press = seen(ann, number).value
    expect board.texts(css("dialog")) == page.texts(css("dialog"))
    expect board.texts(css("dialog"))
      == ["This offer has changed Palm Court {news} Look at it again"]
    press_main_button(board)
    expect board.count(css("dialog")) == 0 and seen(ann, number).value == before_press
  })
}

test "a dialog stays open when its row is pushed to the ranking's next page" {
  play(() => {
    (ann, olga) = (joined("ann"), officer_with(30_000))
    _ = checked_offer(ann, olga, 12_000, terms: terms.Terms {
      ..estimated_at(12_000),
      property: "Sea View",
    })

    tab = olga.open_tab("/")
    tab.click("Accept Sea View")
    for _ in 0..25 { _ = checked_offer(ann, olga, 100) }
    wait(3s)
    expect not tab.texts(css(".property")).has("Sea View")
    tab.click("Accept for $12,000")
    expect olga.send(Server.budget.current()).accepted == 12_000 and tab.count(css("dialog")) == 0
  })
}

test "on the board too, a change just before a dialog opens stops its first press" {
  play(() => {
    (ann, olga, omar) = (joined("ann"), officer_with(30_000), officer("omar"))
    number = checked_offer(ann, olga, 8_000)
    tab = olga.open_tab("/")
    omar.send(Server.decisions.check_estimate(seen(omar, number), 28_000))
    wait(2s)
    tab.click("Accept Palm Court")
    tab.click("Accept for $28,000")
    expect tab.has_text(css("dialog"), "has changed since")
    expect olga.send(Server.budget.current()).accepted == 0
  })
}
