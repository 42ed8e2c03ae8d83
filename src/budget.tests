import test_tabs { css }
import server/scenarios
import ./account { joined }
import ./main { play }
import ./samples { accept_new_offer, checked_offer, counter_new_offer, officer, officer_with }

with scenarios

test "an officer sets the budget, and sees where it has gone" with test_tabs {
  play(() => {
    (ann, olga) = (joined("ann"), officer("olga"))
    tab = olga.open_tab("/budget")
    expect tab.is_visible("Nobody has set the budget yet.")
    tab.type("Total budget in dollars", "40,000")
    tab.click("Save the budget")
    accept_new_offer(ann, olga, 10_000)
    counter_new_offer(ann, olga, 5_000.25, 9)
    tab.reload()
    expect tab.texts(css(".stats dd")) == ["$40,000", "$10,000", "$5,000.25", "$24,999.75"]
    expect tab.attribute(css(".fund-bar .accepted"), "style") == "width: 25%;"
    expect tab.attribute(css(".fund-bar .held"), "style") == "width: 12.5%;"

    tab.type("Total budget in dollars", "15000")
    tab.click("Save the budget")
    expect tab.has_text(css("form"), "The budget can't be less than the $15,000.25")
    tab.type("Total budget in dollars", "15000.25")
    tab.click("Save the budget")
    expect tab.texts(css(".timeline p"))
      == ["olga set it to $15,000.25.", "olga set it to $40,000."]
  })
}

test "an officer can't undo another's change to the budget unseen" {
  play(() => {
    (olga, omar) = (officer_with(40_000), officer("omar"))
    expect omar.send(Server.budget.set(Edit.of(0, 10_000))) fails e
      and e.code == "changed_elsewhere"
    expect olga.send(Server.budget.current()).budget == 40_000
  })
}

test "an owner's screens are sent no budget, past or present, and nothing that others cost"
    with test_tabs {
  play(() => {
    (ann, bo, olga) = (joined("ann"), joined("bo"), officer_with(61_111))
    _ = olga.send(Server.budget.set(Edit.of(61_111, 72_222)))
    _ = checked_offer(ann, olga, 12_000)
    accept_new_offer(bo, olga, 13_579)
    expect olga.send(Server.budget.current()).remaining() == 58_643

    tab = ann.open_tab("/")
    tab.click("Palm Court")
    expect tab.has_text(css(".next-step"), "number 1 in the ranking, and fits the remaining money")
    tab.click("Edit")
    expect tab.is_visible("Edit Palm Court")
    sent = tab.received_text().replace(",", "")
    expect sent.contains("12000")
    for secret in ["61111", "72222", "13579", "58643"] { expect not sent.contains(secret) }
  })
}
