import test_tabs { css }
import server/scenarios { becomes_true, wait }
import ./account { joined }
import ./main { play }
import ./samples { checked_offer, details, four_offers, officer, officer_with, seen }
import ./offers
import ./decisions
import ./answers
import ./budget

with scenarios

test "a new board says what to do first" with test_tabs {
  play(() => {
    tab = officer("olga").open_tab("/")
    expect tab.is_visible("Set the budget")
    expect tab.is_visible("Offers are ranked here once their estimates are checked.")
    tab.click("To check (0)")
    expect tab.is_visible("Every estimate has been checked.")
  })
}

test "the board ranks the checked offers, and marks those that fit in that order" with test_tabs {
  play(() => {
    (ann, olga) = (joined("ann"), officer_with(30_000))
    four_offers(ann, olga)
    _ = ann.send(Server.offers.make(details()))
    tab = olga.open_tab("/")
    expect tab.texts(css(".property")) == ["Sea View", "Hill House", "Old Mill", "Garden Flat"]
    expect tab.texts(css(".place")) == ["1", "2", "3", "4"]
    expect tab.texts(css(".cost")) == ["$20,000", "$12,000", "$6,000", "$3,000"]
    expect tab.texts(css(".rate")) == ["$100.00", "$250.00", "$250.00", "$500.00"]
    expect tab.texts(css(".mark .badge")) == ["Fits", "Doesn't fit", "Fits", "Fits"]
    expect tab.texts(css(".mark small"))
      == ["Leaves $10,000", "$2,000 short", "Leaves $4,000", "Leaves $1,000"]
    expect tab.is_visible("$29,000 for offers that fit")
    expect tab.attribute(css(".fund-bar .marked"), "style") == "width: 96.6%;"
    expect tab.has_text(css(".outlook"), "reaches 3 offers, which would add 230 bed-months")

    tab.click("To check (1)")
    expect tab.texts(css(".property")) == ["Palm Court"] and tab.is_visible("$12,000")
  })
}

test "a countered offer is ranked on its owner's months, and the marks follow the money"
    with test_tabs {
  play(() => {
    (ann, olga) = (joined("ann"), officer_with(30_000))
    four_offers(ann, olga)
    tab = olga.open_tab("/")
    olga.send(Server.decisions.counter(seen(olga, 2), 24))
    expect becomes_true(2s, () => tab.is_visible("Asked for 24 months"))
    expect tab.texts(css(".rate")) == ["$100.00", "$250.00", "$250.00", "$500.00"]
    expect tab.texts(css(".mark .badge")) == ["Doesn't fit", "Held", "Fits", "Fits"]

    ann.send(Server.answers.agree(seen(ann, 2)))
    expect becomes_true(2s, () => tab.count(css(".property")) == 3)
    expect tab.texts(css(".mark small")) == ["$2,000 short", "Leaves $12,000", "Leaves $9,000"]
  })
}

test "an owner isn't sent the board" {
  play(() => { expect joined("ann").send(Server.board.overview()) is none })
}

test "officers search all the offers, including those that are closed" with test_tabs {
  play(() => {
    (ann, olga) = (joined("ann"), officer_with(30_000))
    tab = olga.open_tab("/offers")
    expect tab.is_visible("Nobody has made an offer yet.")
    four_offers(ann, olga)
    ann.send(Server.answers.withdraw(seen(ann, 2)))
    _ = joined("zed").send(Server.offers.make(details()))
    tab.reload()
    expect tab.texts(css(".property"))
      == ["Palm Court", "Old Mill", "Sea View", "Hill House", "Garden Flat"]
    expect tab.texts(css(".cost")) == ["—", "$6,000", "$20,000", "—", "$3,000"]
    tab.type("Search", "zed")
    expect becomes_true(2s, () => tab.texts(css(".property")) == ["Palm Court"])
    tab.visit("/offers?filter=status:Withdrawn")
    expect tab.texts(css(".property")) == ["Hill House"]
    tab.click("Hill House")
    expect tab.texts(css(".other-offers a")) == ["Garden Flat", "Sea View", "Old Mill"]
    expect ann.open_tab("/offers").is_visible("Only an officer can do that.")
  })
}

test "an officer with Counter open on the board is told that the owner has withdrawn"
    with test_tabs {
  play(() => {
    (ann, olga) = (joined("ann"), officer_with(30_000))
    number = checked_offer(ann, olga, 12_000)
    tab = olga.open_tab("/")
    tab.click("Counter Palm Court")
    ann.send(Server.answers.withdraw(seen(ann, number)))
    wait(10m)
    expect tab.is_visible("This offer has changed")
    expect tab.has_text(css("dialog"), "Palm Court is now Withdrawn")
    tab.click("Look at it again")
    expect tab.count(css("dialog")) == 0 and olga.send(Server.budget.current()).held == 0
  })
}
