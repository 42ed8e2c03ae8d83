import test_tabs { css }
import server/scenarios { checkpoint, last_as_reply, wait }
import ./account { joined }
import ./main { play }
import ./samples {
  checked_offer, details, four_offers, officer, officer_with, palm_court, place, two_agreements,
}
import ./offers

with scenarios

test "an offer's figures use the checked estimate" with test_tabs {
  play(() => {
    (ann, olga) = (joined("ann"), officer("olga"))
    tab = olga.open_tab("/offers/{checked_offer(ann, olga, 10_000, terms: palm_court)}")
    expect tab.texts(css(".stats dd"))
      == ["48", "8 beds for 6 months", "$12,000", "$10,000", "$208.33"]
  })
}

test "another owner is told the same as for an offer that doesn't exist" with test_tabs {
  play(() => {
    _ = joined("ann").send(Server.offers.make(details()))
    bo = joined("bo")
    for number in [1, 2, -1] {
      expect bo.open_tab("/offers/{number}").is_visible("We can't find that offer.")
    }
  })
}

test "an owner sees their own place and mark, and nothing of the other offers" with test_tabs {
  play(() => {
    (ann, bo, olga) = (joined("ann"), joined("bo"), officer_with(30_000))
    four_offers(bo, olga)
    (cheap, dear) = (checked_offer(ann, olga, 7_200), checked_offer(ann, olga, 9_600))
    tab = ann.open_tab("/offers/{cheap}")
    expect tab.has_text(css(".next-step"), "number 2 in the ranking, and fits the remaining money")
    tab.visit("/offers/{dear}")
    expect tab.has_text(
      css(".next-step"),
      "number 3 in the ranking, but the remaining money doesn't",
    )
    expect not tab.received_text().contains("Sea View")
    expect ann.send(Server.offer_page.standing(1)) fails e and e.kind is :not_found
  })
}

test "an owner is mailed and shown the stays at her property, and nothing more" with test_tabs {
  play(() => {
    (ann, olga) = two_agreements()
    expect ann.open_tab("/offers/1").is_visible("Nobody has been placed here.")
    wait(1m)
    since = checkpoint()
    place(olga, :joseph, :palm, "03-01", "04-30")
    place(olga, :joseph, :hill, "05-01", "12-31")
    wait(1m)
    mails = since.outgoing_calls("MAIL ann@example.com")
    expect mails.size == 1
      and last_as_reply(mails).contains("offer 1: the stays there have changed")
    expect not last_as_reply(mails).contains("Joseph")

    tab = ann.open_tab("/offers/1")
    expect tab.texts(css(".stays td span")) == ["Joseph", "Mar 1, 2027 to Apr 30, 2027"]
    expect tab.has_text(css(".stays tbody"), "5 people") and tab.count(css(".stays td a")) == 0
    expect tab.texts(css(".timeline > li:last-child p"))
      == ["olga added a stay for Joseph (5 people), Mar 1, 2027 to Apr 30, 2027."]
    sent = ann.post_call(Server.offer_page.get(1))
    expect sent.contains("Joseph")
    expect not sent.contains(each("555 0177", "insulin", "Hill House", "Charles", "2027-05-01"))
  })
}

test "an offer lists its stays earliest first, and an officer can open each household"
    with test_tabs {
  play(() => {
    (_, olga) = two_agreements()
    place(olga, :joseph, :palm, "05-01", "05-31")
    place(olga, :charles, :palm, "03-01", "04-30")
    tab = olga.open_tab("/offers/1")
    expect tab.texts(css(".stays td a")) == ["Charles", "Joseph"]
    tab.click("Charles")
    expect tab.address() == "/households/3"
  })
}
