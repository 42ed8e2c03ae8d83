import test_tabs { css }
import server/scenarios { checkpoint, wait }
import ./account { signed_in }
import ./household_page
import ./main { play }
import ./people { promote }
import ./samples {
  House, change_stay, day, days_later, officer, place, race_statuses, seen_household, stays_of,
  two_agreements,
}
import ./rooms
import ./stays

with scenarios, test_tabs

test "closing a household frees the nights after its last, and no others" {
  play(() => {
    place(two_agreements().1, :joseph, :palm, "03-01", "03-29")
    (_, olga) = days_later(1)
    place(olga, :baptiste, :palm, "03-01", "03-30")
    samples.close(olga, :joseph, "03-02")
    expect place(olga, :charles, :palm, "03-02", "03-31") fails e
      and e.message.starts_with("March 2, 2027 has 0 free beds")
    place(olga, :charles, :palm, "03-03", "03-31")
    expect stays_of(olga, :baptiste) == ["Palm Court 2027-03-01 2027-03-30"]
  })
}

test "an officer is shown what closing will free, and each offer gets one entry and one mail" {
  play(() => {
    (ann, olga) = two_agreements()
    place(olga, :joseph, :palm, "06-01", "06-30")
    place(olga, :joseph, :hill, "05-01", "05-31")
    place(olga, :joseph, :palm, "04-30", "04-30")
    place(olga, :joseph, :palm, "03-01", "03-31")
    place(olga, :joseph, :palm, "04-10", "04-20")
    wait(1m)
    since = checkpoint()
    tab = olga.open_tab("/households/1")
    tab.click("Close (gone home)")
    tab.type("Last night", "2027-04-10")
    expect tab.texts(css(".freed li")) == [
      "Palm Court, Apr 10, 2027 to Apr 20, 2027, will end on Apr 10, 2027.",
      "Palm Court, Apr 30, 2027 to Apr 30, 2027, will be removed.",
      "Hill House, May 1, 2027 to May 31, 2027, will be removed.",
      "Palm Court, Jun 1, 2027 to Jun 30, 2027, will be removed.",
    ]
    tab.click("Close the household")
    kept: List<Text> = ["Palm Court 2027-03-01 2027-03-31", "Palm Court 2027-04-10 2027-04-10"]
    expect stays_of(olga, :joseph) == kept
    expect tab.has_text(
      css(".timeline > li:last-child"),
      "last night of Apr 10, 2027, and changed the stay at Palm Court",
    )
    expect ann.open_tab("/offers/1").texts(css(".timeline > li:last-child p")) == [
      "olga changed the stay for Joseph (5 people), which was Apr 10, 2027 to Apr 20, 2027 and is now Apr 10, 2027 to Apr 10, 2027, and removed the stay for Joseph (5 people), Apr 30, 2027 to Apr 30, 2027, and removed the stay for Joseph (5 people), Jun 1, 2027 to Jun 30, 2027.",
    ]
    wait(1m)
    expect ["ann", "bo"].map(name => since.outgoing_calls("MAIL {name}@example.com").size) == [1, 1]

    tab.click("Reopen")
    expect tab.texts(css(".timeline > li:last-child p")) == ["olga reopened the household."]
    expect stays_of(olga, :joseph) == kept
  })
}

test "a closed household takes no nights after its last until it's reopened" {
  play(() => {
    (_, olga) = two_agreements()
    place(olga, :joseph, :palm, "03-10", "03-20")
    stale = seen_household(olga, 1)
    samples.close(olga, :joseph, "03-25")
    expect place(olga, :joseph, :hill, "04-01", "04-02") fails e
      and e.message
        == "Joseph is closed, and has no nights after March 25, 2027 unless it's reopened."
    expect change_stay(olga, :joseph, "03-10", "03-26") fails e
      and e.message.contains("no nights after March 25, 2027")
    change_stay(olga, :joseph, "03-09", "03-25")
    expect samples.close(olga, :joseph, "03-01") fails e and e.message.contains("closed already")
    expect olga.send(Server.closing.reopen(stale)) fails e and e.code == "changed_elsewhere"

    olga.send(Server.closing.reopen(seen_household(olga, 1)))
    expect olga.send(Server.closing.close(stale, day("03-01"))) fails e
      and e.code == "changed_elsewhere"
    place(olga, :joseph, :hill, "04-01", "04-02")
  })
}

test "closing can't cut a stay at the officer's own property, or at a final agreement" {
  play(() => {
    (_, olga) = two_agreements()
    place(olga, :joseph, :palm, "03-01", "08-31")
    place(olga, :joseph, :hill, "09-01", "12-31")
    both = stays_of(olga, :joseph)
    promote("ann")
    expect samples.close(signed_in("ann"), :joseph, "08-30") fails e
      and e.message.starts_with("Palm Court is your own")

    (ann, later) = days_later(185)
    expect samples.close(later, :joseph, "08-30") fails e
      and e.message.contains("at Palm Court are over")
    expect stays_of(later, :joseph) == both
    samples.close(ann, :joseph, "08-31")
    expect stays_of(later, :joseph) == both[..1]
  })
}

test "when two stays are in the way of a closing, the refusal names the earlier" {
  play(() => {
    (_, olga) = two_agreements()
    (earlier, later, refusal) = each<(House, House, Text)>(
      (:palm, :hill, "The agreed months at Palm Court are over"),
      (:hill, :palm, "Hill House is your own"),
    )

    place(olga, :joseph, later, "05-01", "05-31")
    place(olga, :joseph, earlier, "04-01", "04-30")
    place(olga, :joseph, earlier, "06-01", "06-30")
    _ = days_later(185)
    promote("bo")
    expect samples.close(signed_in("bo"), :joseph, "04-10") fails e
      and e.message.starts_with(refusal)
  })
}

test "one officer closes a household as another places it, and just one succeeds" {
  play(() => {
    (olga, omar) = (two_agreements().1, officer("omar"))
    version = seen_household(olga, 1)
    statuses = race_statuses([
      omar.new_call(Server.closing.close(version, day("03-01"))),
      olga.new_call(Server.stays.place(version, 1, day("04-01"), day("04-30"))),
    ])

    expect statuses.sorted() == [200, 400]
    page = olga.send(Server.household_page.get(1))
    expect (page.last_night is none) == (statuses[1] == 200)
    expect page.stays.size == if statuses[1] == 200 { 1 } else { 0 }
  })
}

test "a household that will leave later is listed, found room and placed, up to its last night" {
  play(() => {
    place(two_agreements().1, :baptiste, :palm, "03-01", "04-12")
    (_, olga) = days_later(40)  // April 10.
    samples.close(olga, :baptiste, "06-30")
    list = olga.open_tab("/households")
    expect list.texts(css("td a")) == ["Joseph", "Charles", "Baptiste"]
    expect list.texts(css(".need")) == ["Apr 10, 2027", "Apr 10, 2027", "Apr 13, 2027"]
    expect list.texts(css("td .badge")) == ["Closed"]
    expect list.has_text(css("tbody tr:last-child"), "Closed")

    tab = olga.open_tab("/households/2")
    tab.type("From the night of", "2027-07-01")
    expect tab.texts(css(".until")).is_empty()
    expect tab.is_visible("Baptiste is closed, and has no nights after Jun 30, 2027.")
    expect olga.send(Server.rooms.find(2, day("07-01"))).is_empty()
    tab.type("From the night of", "2027-04-13")
    expect tab.texts(css(".rooms td a")) == ["Palm Court", "Hill House"]
    expect tab.texts(css(".until")) == ["Jun 30, 2027", "Jun 30, 2027"]
    tab.click("Choose Palm Court")
    tab.type("Last night", "2027-07-01")
    tab.click("Save the stay")
    expect tab.is_visible(
      "Baptiste is closed, and has no nights after June 30, 2027 unless it's reopened."
    )
    tab.type("Last night", "2027-06-30")
    tab.click("Save the stay")
    expect stays_of(olga, :baptiste)
      == ["Palm Court 2027-03-01 2027-04-12", "Palm Court 2027-04-13 2027-06-30"]

    list.reload()
    expect list.texts(css("td a")) == ["Joseph", "Charles"]
    expect olga.send(Server.household_page.get(2)).last_night == day("06-30")
    expect samples.resize(olga, :baptiste, 2, "04-10") fails e and e.message.contains("is closed")
  })
}
