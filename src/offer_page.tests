import test_tabs { css }
import server/scenarios
import ./account { joined }
import ./main { play }
import ./samples { checked_offer, details, officer }
import ./offers

with scenarios

test "an offer's figures use the checked estimate" with test_tabs {
  play(() => {
    (ann, olga) = (joined("ann"), officer("olga"))
    tab = olga.open_tab("/offers/{checked_offer(ann, olga, 10_000)}")
    expect tab.texts(css(".stats dd"))
      == ["48 bed-months", "8 beds for 6 months", "$12,000", "$10,000", "$208.33"]
  })
}

test "another owner is told the same as for an offer that doesn't exist" with test_tabs {
  play(() => {
    _ = joined("ann").send(Server.offers.make(details()))
    bo = joined("bo")
    for number in [1, 2, -1] {
      expect bo.open_tab("/offers/{number}").is_visible("We can't find that offer.")
    }
  })
}
