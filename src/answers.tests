import test_tabs { css }
import server/scenarios { checkpoint, last_as_reply, wait }
import ../share/fund { Fund }
import ./account { joined }
import ./main { play }
import ./samples { checked_offer, counter_new_offer, estimated_at, officer_with, palm_court, seen }
import ./decisions
import ./offer_page
import ./board
import ./budget

with scenarios, test_tabs

test "an owner agrees to a counter, and only then has the extra months" {
  play(() => {
    (ann, olga) = (joined("ann"), officer_with(30_000))
    counter_new_offer(ann, olga, 9_000, 9)
    tab = ann.open_tab("/")
    expect tab.is_visible("The office asks for 9 months. Please answer.")
    tab.click("Palm Court")
    expect tab.is_visible("8 beds for 6 months") and tab.is_visible("$187.50")
    expect tab.texts(css(".actions > *")) == ["Agree", "Decline", "Withdraw"]
    expect tab.has_text(css(".next-step"), "the $9,000 repair if you offer 9 months instead of 6.")
    expect olga.open_tab("/offers/1").has_text(css(".next-step"), "for 9 months. $9,000 is held")
    tab.click("Agree")
    expect tab.has_text(css("dialog"), "8 beds for 9 months at Palm Court")
    expect tab.has_text(css("dialog"), "pay for the $9,000 repair")
    tab.click("Agree to 9 months")
    expect tab.has_text(css(".next-step"), "$9,000 repair, and you'll provide 8 beds for 9 months.")
    expect tab.is_visible("8 beds for 9 months") and tab.is_visible("$125.00")
    expect tab.is_visible("Accepted") and tab.count(css(".actions > *")) == 0
    expect ann.send(Server.answers.withdraw(seen(ann, 1))) fails e
      and e.message == "You can't do that now. This offer has been accepted."
  })
}

test "an owner declines, and the offer can still be accepted as they made it" {
  play(() => {
    (ann, olga) = (joined("ann"), officer_with(30_000))
    counter_new_offer(ann, olga, 9_000, 9)
    tab = ann.open_tab("/offers/1")
    tab.click("Decline")
    tab.type("Note (optional)", "I need the rooms by fall.")
    tab.click("Decline the counter")
    expect tab.is_visible("Ranked") and tab.is_visible("I need the rooms by fall.")
    olga.send(Server.decisions.accept(seen(olga, 1)))
    expect ann.send(Server.offer_page.get(1)).details.terms.months == 6
  })
}

test "an owner's yes to 9 months doesn't bind them to a later counter for 24" {
  play(() => {
    (ann, olga) = (joined("ann"), officer_with(30_000))
    counter_new_offer(ann, olga, 9_000, 9)
    tab = ann.open_tab("/offers/1")
    tab.click("Agree")
    tab.set_network(:late_request(2s))
    tab.click("Agree to 9 months")
    olga.send(Server.decisions.take_back(seen(olga, 1)))
    olga.send(Server.decisions.counter(seen(olga, 1), 24))
    wait(10s)
    expect tab.has_text(css("dialog"), "This offer has changed since you saw it.")
    expect ann.send(Server.offer_page.get(1)).listed.stage == :countered(9_000, 24)
  })
}

test "an owner who opened the dialog for 9 months isn't bound to 120 by their next press" {
  play(() => {
    (ann, olga) = (joined("ann"), officer_with(30_000))
    counter_new_offer(ann, olga, 9_000, 9)
    tab = ann.open_tab("/offers/1")
    tab.click("Agree")
    olga.send(Server.decisions.take_back(seen(olga, 1)))
    wait(3s)
    olga.send(Server.decisions.counter(seen(olga, 1), 120))
    wait(3s)
    tab.click(css("dialog footer button:last-child"))
    expect ann.send(Server.offer_page.get(1)).listed.stage == :countered(9_000, 120)

    // As after any change, the page stops them once more. Then they can agree.
    tab.click("Agree")
    tab.click("Agree to 120 months")
    expect tab.has_text(css("dialog"), "has changed since")
    tab.click("Agree to 120 months")
    expect ann.send(Server.offer_page.get(1)).listed.months == 120
  })
}

test "an owner isn't bound to a $1 repair that they put at $20,000" {
  play(() => {
    (ann, olga) = (joined("ann"), officer_with(30_000))
    number = checked_offer(ann, olga, 1, terms: estimated_at(20_000))
    _ = olga.post_call(Server.decisions.accept(seen(olga, number)))
    expect ann.send(Server.offer_page.get(number)).listed.stage == :checked(1)
    ann.send(Server.answers.withdraw(seen(ann, number)))
  })
}

test "an offer that's checked below its estimate becomes a deal only when its owner agrees" {
  play(() => {
    (ann, olga) = (joined("ann"), officer_with(30_000))
    _ = checked_offer(ann, olga, 9_600, terms: palm_court)
    expect olga.send(Server.decisions.accept(seen(olga, 1))) fails e
      and e.message.contains("needs a counter")
    page = olga.open_tab("/offers/1")
    expect page.has_text(css(".next-step"), "$9,600 instead of the owner's estimate of $12,000")
    expect not page.is_visible("Accept")

    (office, since) = (olga.open_tab("/"), checkpoint())
    expect office.texts(css(".rate")) == ["$200.00"]
      and office.texts(css(".mark .badge")) == ["Fits"]
    expect office.is_visible("Below the owner's $12,000") and office.is_visible("Needs a counter")
    expect office.texts(css(".actions > *")) == ["Counter"]
    office.click("Counter Palm Court")
    expect office.value("Months in all") == "6"
    office.type("Months in all", "5")
    office.click("Send the counter")
    expect office.is_visible("Ask for at least the 6 offered.")
    office.type("Months in all", "6")
    office.click("Send the counter")
    expect olga.send(Server.budget.current()).held == 9_600
    wait(1m)
    expect last_as_reply(since.outgoing_calls("MAIL ann@example.com"))
      .contains("offer 1: the office has countered, below your estimate")

    (home, both) = (ann.open_tab("/"), "$9,600 instead of your estimate of $12,000")
    expect home.is_visible("The office offers {both}, for 6 months. Please answer.")
    home.click("Palm Court")
    expect home.has_text(css(".next-step"), "{both}, for the 6 months that you offered.")
    home.click("Decline")
    home.click("Decline the counter")
    expect olga.send(Server.budget.current()) == Fund { budget: 30_000 }
    expect olga.send(Server.decisions.accept(seen(olga, 1))) fails e
      and e.message.contains("needs a counter")

    olga.send(Server.decisions.counter(seen(olga, 1), 6))
    home.reload()
    home.click("Agree")
    expect home.has_text(css("dialog"), both)
    home.click("Agree to 6 months for $9,600")
    expect olga.send(Server.budget.current()) == Fund { budget: 30_000, accepted: 9_600 }
    expect home.texts(css(".timeline p"))[2..] == [
      "olga asked for 6 months, at $9,600 instead of the owner's estimate of $12,000.",
      "ann declined the counter.",
      "olga asked for 6 months, at $9,600 instead of the owner's estimate of $12,000.",
      "ann agreed to 8 beds for 6 months, so the $9,600 repair is accepted.",
    ]
  })
}

test "an owner agrees to a counter that has both a lower figure and more months" {
  play(() => {
    (ann, olga) = (joined("ann"), officer_with(30_000))
    counter_new_offer(ann, olga, 9_600, 9, terms: palm_court)
    tab = ann.open_tab("/offers/1")
    expect tab.has_text(
      css(".next-step"),
      "The office will pay $9,600 instead of your estimate of $12,000, for 9 months instead of 6.",
    )
    tab.click("Agree")
    tab.click("Agree to 9 months for $9,600")
    expect tab.texts(css(".stats dd"))
      == ["72", "8 beds for 9 months", "$12,000", "$9,600", "$133.33"]
    expect olga.send(Server.budget.current()) == Fund { budget: 30_000, accepted: 9_600 }
  })
}

test "an offer that's checked at its estimate or above is accepted outright, or asked for more" {
  play(() => {
    (ann, olga) = (joined("ann"), officer_with(30_000))
    version = seen(olga, checked_offer(ann, olga, each(12_000, 12_500), terms: palm_court))
    expect olga.send(Server.decisions.counter(version, 6)) fails e
      and e.message == "Ask for more than the 6 offered."
    expect olga.open_tab("/").texts(css(".actions > *")) == ["Accept", "Counter"]
    olga.send(Server.decisions.accept(version))
  })
}

test "nobody answers for an owner" {
  play(() => {
    (ann, bo, olga) = (joined("ann"), joined("bo"), officer_with(30_000))
    counter_new_offer(ann, olga, 9_000, 9)
    version = seen(ann, 1)
    for call in [
      Server.answers.agree(version),
      Server.answers.decline(version),
      Server.answers.withdraw(version),
    ] {
      expect olga.send(call) fails e and e.message == "Only the offer's owner can do that."
      expect bo.send(call) fails e and e.kind is :not_found
    }
  })
}

test "withdrawing a countered offer frees its money" {
  play(() => {
    (ann, olga) = (joined("ann"), officer_with(30_000))
    counter_new_offer(ann, olga, 9_000, 9)
    tab = ann.open_tab("/offers/1")
    tab.click("Withdraw")
    tab.click("Withdraw the offer")
    expect tab.is_visible("You withdrew this offer.")
    board = olga.send(Server.board.overview()) else panic("she's an officer")
    expect board.fund == Fund { budget: 30_000 } and board.ranking.is_empty()
  })
}
