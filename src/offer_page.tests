import test_tabs { css }
import server/scenarios
import ./account { joined }
import ./main { play }
import ./samples { checked_offer, details, four_offers, officer, officer_with, palm_court }
import ./offers

with scenarios

test "an offer's figures use the checked estimate" with test_tabs {
  play(() => {
    (ann, olga) = (joined("ann"), officer("olga"))
    tab = olga.open_tab("/offers/{checked_offer(ann, olga, 10_000, terms: palm_court)}")
    expect tab.texts(css(".stats dd"))
      == ["48", "8 beds for 6 months", "$12,000", "$10,000", "$208.33"]
  })
}

test "another owner is told the same as for an offer that doesn't exist" with test_tabs {
  play(() => {
    _ = joined("ann").send(Server.offers.make(details()))
    bo = joined("bo")
    for number in [1, 2, -1] {
      expect bo.open_tab("/offers/{number}").is_visible("We can't find that offer.")
    }
  })
}

test "an owner sees their own place and mark, and nothing of the other offers" with test_tabs {
  play(() => {
    (ann, bo, olga) = (joined("ann"), joined("bo"), officer_with(30_000))
    four_offers(bo, olga)
    (cheap, dear) = (checked_offer(ann, olga, 7_200), checked_offer(ann, olga, 9_600))
    tab = ann.open_tab("/offers/{cheap}")
    expect tab.has_text(css(".next-step"), "number 2 in the ranking, and fits the remaining money")
    tab.visit("/offers/{dear}")
    expect tab.has_text(
      css(".next-step"),
      "number 3 in the ranking, but the remaining money doesn't",
    )
    expect not tab.received_text().contains("Sea View")
    expect ann.send(Server.offer_page.standing(1)) fails e and e.kind is :not_found
  })
}
