import test_tabs { BrowserTab, css }
import server/scenarios { TestClient, wait }
import ../share/profile { Profile }
import ./account { joined }
import ./households
import ./main { play }
import ./samples { days_later, joseph, officer, place, two_agreements }

with scenarios, test_tabs

test "a household is found by any words of its name, whatever their case or accents" {
  play(() => {
    olga = officer("olga")
    for name in ["Zoé Joseph", "baptiste", "Joseph"] {
      _ = olga.send(Server.households.record(Profile { ..joseph, name }))
    }

    tab = olga.open_tab("/households")
    tab.click("All households")
    expect tab.texts(css("td a")) == ["baptiste", "Joseph", "Zoé Joseph"]
    tab.type("Find by name", "JOSEPH zoe")
    wait(1s)
    expect tab.texts(css("td a")) == ["Zoé Joseph"]
    tab.click("Zoé Joseph")
    expect tab.address() == "/households/1"
  })
}

test "an officer is told that there are no households yet, and an owner is turned away" {
  play(() => {
    expect officer("olga").open_tab("/households").is_visible("No household has been recorded yet.")
    expect joined("ann").open_tab("/households").is_visible("Only an officer can do that.")
  })
}

fn needs(tab: BrowserTab) -> List<Text> {
  nights = tab.texts(css(".need"))
  List.filled_by(nights.size, i => "{tab.texts(css("td a"))[i]}: {nights[i]}")
}

test "the screen opens on those who lack a bed in the next 30 nights, soonest first" {
  play(() => {
    (_, olga) = two_agreements()
    expect needs(olga.open_tab("/households"))
      == ["Joseph: Mar 1, 2027", "Baptiste: Mar 1, 2027", "Charles: Mar 1, 2027"]
    place(olga, :joseph, :palm, "03-01", "03-29")
    place(olga, :baptiste, :palm, "03-01", "03-30")
    expect needs(olga.open_tab("/households")) == ["Charles: Mar 1, 2027", "Joseph: Mar 30, 2027"]

    (_, next_day) = days_later(1)
    expect needs(next_day.open_tab("/households"))
      == ["Charles: Mar 2, 2027", "Joseph: Mar 30, 2027", "Baptiste: Mar 31, 2027"]
    samples.close(next_day, :joseph, "03-02")
    expect needs(next_day.open_tab("/households"))
      == ["Charles: Mar 2, 2027", "Baptiste: Mar 31, 2027"]
  })
}

test "a closed household needs beds only up to its last night" {
  play(() => {
    place(two_agreements().1, :baptiste, :palm, "03-01", "04-12")
    (_, olga) = days_later(40)  // April 10.
    (last_night, is_listed) = each(("04-12", false), ("04-13", true))
    samples.close(olga, :baptiste, last_night)
    expect baptistes_need(olga) == if is_listed { some("Baptiste: Apr 13, 2027") } else { none }
    expect baptistes_need(days_later(4).1) is none
  })
}

fn baptistes_need(reader: TestClient) -> Text? {
  tab = reader.open_tab("/households")
  rows = needs(tab)
  tab.close()
  rows.first_where(row => row.starts_with("Baptiste"))
}

test "one stay may follow another, but a single night between two is a need" {
  play(() => {
    (_, olga) = two_agreements()
    place(olga, :baptiste, :palm, "03-11", "03-20")
    place(olga, :baptiste, :palm, "03-01", "03-10")
    place(olga, :baptiste, :palm, "03-22", "08-31")
    expect needs(olga.open_tab("/households")).last() == "Baptiste: Mar 21, 2027"
  })
}

test "a search from the first screen also finds those who have beds, or have gone home" {
  play(() => {
    (_, olga) = two_agreements()
    place(olga, :joseph, :palm, "03-01", "08-31")
    samples.close(olga, :baptiste, "02-28")
    samples.close(olga, :charles, "02-28")
    tab = olga.open_tab("/households")
    expect tab.is_visible("No household lacks a bed in the 30 nights from tonight.")
    tab.type("Find by name", "p")
    wait(1s)
    expect needs(tab) == ["Baptiste: Closed", "Joseph: Has beds for 30 nights"]
    tab.click("Who needs beds")
    expect tab.value("Find by name") == "" and needs(tab).is_empty()
  })
}

test "a long list comes a page at a time" {
  play(() => {
    olga = officer("olga")
    for i in 1..=27 {
      _ = olga.send(Server.households.record(Profile { ..joseph, name: "J{i}" }))
    }

    tab = olga.open_tab("/households")
    expect tab.count(css("td a")) == 25
    tab.click("Next page")
    expect tab.texts(css("td a")) == ["J26", "J27"]
  })
}
