import test_tabs { BrowserTab, css, open_tab }
import server/scenarios { anonymous, kill, start, wait }
import ./account { join_by_form, joined }
import ./main { play }
import ./samples {
  accept_new_offer, checked_offer, counter_new_offer, details, officer, officer_with, palm_court,
  picture, seen,
}
import ./decisions
import ./offer_page
import ./photos
import ./people { promote }

with scenarios

fn fill_in_offer(tab: BrowserTab) {
  tab.click("Make an offer")
  tab.type("Property name", "Palm Court")
  tab.type("Kind", "Guesthouse")
  tab.type("Town or district", "Marigot")
  tab.type("Street address", "14 Bay Road")
  tab.type("Phone", "555 0142")
  tab.type("What needs repairing", "Replace the roof.")
  tab.type("Your estimate in dollars", "12,000.50")
  tab.type("Beds", "8")
  tab.type("Months", "6")
}

test "an owner joins and makes an offer" with test_tabs {
  play(() => {
    tab = open_tab("/")
    join_by_form(tab, "ann")
    expect tab.is_visible("You haven't made an offer yet.")
    fill_in_offer(tab)
    expect tab.is_visible("By your estimate, that's $250.01 per bed per month.")
    tab.click("Send the offer")
    expect tab.address() == "/offers/1" and tab.is_visible("Not checked yet")
    expect tab.texts(css(".facts dd")) == ["ann", "555 0142", "14 Bay Road"]
    tab.click("My offers")
    expect tab.texts(css(".cards p"))
      == ["8 beds for 6 months, for a repair that you put at $12,000.50"]
  })
}

test "a mistake in an offer is explained, and what was typed stays" with test_tabs {
  play(() => {
    tab = joined("ann").open_tab("/")
    fill_in_offer(tab)
    tab.type("Beds", "0")
    tab.type("Your estimate in dollars", "-5")
    tab.click("Send the offer")
    expect tab.is_visible("Enter from 1 to 1,000 beds.")
    expect tab.is_visible("Enter an amount from $0.01 to $100,000,000.")
    expect tab.value("Property name") == "Palm Court"
  })
}

test "an offer is made once, whatever the network does" with test_tabs {
  play(() => {
    ann = joined("ann")
    tab = ann.open_tab("/")
    fill_in_offer(tab)
    tab.set_network(each(:lost_request(1), :lost_reply(1), :repeat(5s)))
    tab.click("Send the offer")
    wait(45s)
    expect ann.send(Server.offers.mine()).size == 1
  })
}

test "offers are numbered in order, through a restart" {
  play(() => {
    (ann, bo) = (joined("ann"), joined("bo"))
    expect ann.send(Server.offers.make(details())) == 1
    kill()
    start([])
    expect bo.send(Server.offers.make(details())) == 2
    expect ann.send(Server.offers.make(details())) == 3
    expect ann.send(Server.offers.mine()).map(offer => offer.number) == [3, 1]
  })
}

test "neither a visitor nor an officer can make an offer" {
  play(() => {
    expect anonymous().send(Server.offers.make(details())) fails e and e.kind is :signed_out
    expect officer("olga").send(Server.offers.make(details())) fails e and e.kind is :forbidden
  })
}

test "an edit sends an offer back to be checked, unless it's only a new phone number"
    with test_tabs {
  play(() => {
    (ann, olga) = (joined("ann"), officer_with(30_000))
    tab = ann.open_tab("/offers/{checked_offer(ann, olga, 9_000)}")
    tab.click("Edit")
    tab.type("Phone", "555 0199")
    tab.click("Save changes")
    expect tab.is_visible("Ranked") and tab.is_visible("555 0199")

    as_checked = seen(olga, 1)
    tab.click("Edit")
    tab.type(each("Beds", "Street address"), "3")
    tab.click("Save changes")
    expect tab.is_visible("Not checked yet") and not tab.is_visible("Checked estimate")
    expect olga.send(Server.decisions.accept(as_checked)) fails e and e.code == "changed_elsewhere"
  })
}

test "once an offer is accepted, only its phone number can be changed" with test_tabs {
  play(() => {
    (ann, olga) = (joined("ann"), officer_with(30_000))
    accept_new_offer(ann, olga, 12_000)
    (shorter, moved) =
      (details(terms: terms.Terms { ..palm_court, months: 1 }), details(address: "Elsewhere"))
    for changed in [shorter, moved] {
      change = Server.offers.revise(1, Edit.of(details(), changed))
      expect ann.send(change) fails e and e.message.contains("This offer has been accepted.")
      expect olga.send(change) fails e and e.kind is :forbidden
    }

    tab = ann.open_tab("/offers/1")
    tab.click("Change your phone number")
    expect not tab.is_visible("Beds")
    tab.type("Phone", "555 0199")
    tab.click("Save changes")
    expect tab.is_visible("Accepted") and tab.is_visible("ann gave a new phone number.")
  })
}

test "an owner who becomes an officer can't rewrite their offer after seeing the rivals" {
  play(() => {
    ann = joined("ann")
    number = ann.send(Server.offers.make(details()))
    promote("ann")
    changed = each(
      details(terms: terms.Terms { ..palm_court, beds: 9 }),
      details(terms: terms.Terms { ..palm_court, estimate: 11_999 }),
      details(address: "9 Hill Street"),
    )

    expect ann.send(Server.offers.revise(number, Edit.of(details(), changed))) fails e
      and e.kind is :forbidden
    expect ann.send(Server.offer_page.get(number)).details == details()
  })
}

test "an owner who becomes an officer keeps their other rights" with test_tabs {
  play(() => {
    (ann, olga) = (joined("ann"), officer_with(30_000))
    number = ann.send(Server.offers.make(details()))
    promote("ann")
    ann.send(Server.photos.add(number, picture()))
    ann.send(Server.photos.remove(number, ann.send(Server.offer_page.get(number)).photo_ids[0]))
    olga.send(Server.decisions.check_estimate(seen(olga, number), 12_000))
    tab = ann.open_tab("/offers/{number}")
    expect tab.texts(css(".actions > *")) == ["Withdraw"]
    tab.click("Change your phone number")
    expect not tab.is_visible("Beds") and tab.count(css(".alert")) == 0
    tab.type("Phone", "555 0199")
    tab.click("Save changes")
    expect tab.is_visible("Ranked") and tab.is_visible("555 0199")
    tab.click("Withdraw")
    tab.click("Withdraw the offer")
    expect tab.is_visible("You withdrew this offer.")
  })
}

test "an owner whose offer is countered while they edit it is told so" with test_tabs {
  play(() => {
    (ann, olga) = (joined("ann"), officer_with(30_000))
    tab = ann.open_tab("/offers/{checked_offer(ann, olga, 12_000)}/edit")
    tab.type("Months", "2")
    olga.send(Server.decisions.counter(seen(olga, 1), 9))
    wait(2s)
    tab.click("Save changes")
    expect tab.has_text(css("form"), "waiting for its owner to answer a counter")
    expect ann.send(Server.offer_page.get(1)).details == details()
  })
}

test "an owner's list shows each offer's price and progress, with a counter first" with test_tabs {
  play(() => {
    (ann, olga) = (joined("ann"), officer_with(30_000))
    counter_new_offer(ann, olga, 9_000, 9)
    accept_new_offer(ann, olga, 7_000)
    _ = ann.send(Server.offers.make(details()))
    tab = ann.open_tab("/")
    expect tab.texts(css(".bargain")) == [
      "8 beds for 6 months, for a repair checked at $9,000",
      "8 beds for 6 months, for a repair that you put at $12,000",
      "8 beds for 6 months, for a repair checked at $7,000",
    ]
    expect tab.texts(css("[aria-current=step]")) == ["Checked", "Sent", "Accepted"]
  })
}

test "an owner can have twenty offers waiting for a check, and an edit can add more" {
  play(() => {
    (ann, olga) = (joined("ann"), officer("olga"))
    for _ in 0..20 { _ = ann.send(Server.offers.make(details())) }
    expect ann.send(Server.offers.make(details())) fails e
      and e.message.contains("20 offers waiting")
    olga.send(Server.decisions.check_estimate(seen(olga, 1), 9_000))
    expect ann.send(Server.offers.make(details())) == 21
    _ = ann.send(Server.offers.revise(1, Edit.of(details(), details(address: "15 Bay Road"))))
    expect ann.send(Server.offers.mine()).count(it => it.stage is :submitted) == 21
  })
}

test "an owner can't fill the server by editing one offer over and over" {
  play(() => {
    ann = joined("ann")
    versions = [details(), details(address: "9 Hill Street")]
    number = ann.send(Server.offers.make(versions[0]))
    for i in 0..320 {
      _ = ann.post_call(Server.offers.revise(number, Edit.of(versions[i % 2], versions[1 - i % 2])))
    }

    expect ann.send(Server.offer_page.get(number)).history.size == 300
  })
}
