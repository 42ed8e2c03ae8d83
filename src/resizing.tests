import calls { Edit }
import test_tabs { css, open_blank_tab }
import server/scenarios { TestClient, wait }
import ../share/profile { Profile }
import ./account { signed_in }
import ./household_page
import ./households
import ./main { play }
import ./people { promote }
import ./rooms
import ./shelter
import ./samples {
  Family, change_stay, day, days_later, joseph, last_entry, officer, place, race_statuses,
  remove_stay, seen_household, told, two_agreements,
}

with scenarios, test_tabs

// It's April 10. Joseph has 4 people, at Palm Court from March 1 to April 30 and at Hill House from
// May 1 to December 31. Baptiste has 3 and no stays, and Charles is closed. Returns Ann and Olga.
fn april_tenth() -> (TestClient, TestClient) {
  (_, olga) = two_agreements()
  _ = olga.send(Server.households.correct(1, Edit.of(joseph, Profile { ..joseph, size: 4 })))
  place(olga, :joseph, :palm, "03-01", "04-30")
  place(olga, :joseph, :hill, "05-01", "12-31")
  samples.close(olga, :charles, "03-01")
  days_later(40)
}

// Each is like "Palm Court 03-01 04-30 for 4".
fn sized_stays(reader: TestClient, who: Family) -> List<Text> {
  reader.send(Server.household_page.get(who.number())).stays.map(
    it => "{it.property} {it.nights.first} {it.nights.last} for {it.people}".replace("2027-", "")
  )
}

test "an officer makes a household larger from tonight, and every screen shows each stay's size" {
  play(() => {
    (ann, olga) = april_tenth()
    tab = olga.open_tab("/households/1")
    tab.click("Change the size")
    tab.type("People", "5")
    expect told(olga, () => tab.click("Save the size")) == ([1, 1, 1], [1, 1])
    expect tab.texts(css("hgroup p")) == ["Household 1 · 5 people"]
    expect tab.texts(css(".stays :is(.property, .size, .nights)")) == [
      "Palm Court", "4 people", "Mar 1, 2027 to Apr 9, 2027",
      "Palm Court", "5 people", "Apr 10, 2027 to Apr 30, 2027",
      "Hill House", "5 people", "May 1, 2027 to Dec 31, 2027",
    ]
    expect last_entry(olga, "/households/1")
      == "olga changed the size from 4 people to 5 people as of Apr 10, 2027, and changed the stay at Palm Court from 4 people to 5 people, Apr 10, 2027 to Apr 30, 2027, and changed the stay at Hill House from 4 people to 5 people, May 1, 2027 to Dec 31, 2027."
    expect last_entry(ann, "/offers/1")
      == "olga changed the stay for Joseph from 4 people to 5 people, Apr 10, 2027 to Apr 30, 2027."
    expect last_entry(signed_in("bo"), "/offers/2")
      == "olga changed the stay for Joseph from 4 people to 5 people, May 1, 2027 to Dec 31, 2027."

    tab.visit("/households")
    expect tab.texts(css("tbody a")) == ["Baptiste"]
    tab.visit("/shelter")
    expect tab.texts(css(".stats dd"))[..3] == ["13", "5", "8"]
    tab.click("Download stays")
    expect tab.downloads()[0].text().replace("\"", "").lines()[1..] == [
      "Joseph,4,'555 0177,Palm Court,14 Bay Road,2027-03-01,2027-04-09",
      "Joseph,5,'555 0177,Palm Court,14 Bay Road,2027-04-10,2027-04-30",
      "Joseph,5,'555 0177,Hill House,9 Hill Street,2027-05-01,2027-12-31",
    ]
  })
}

test "an owner whose stays are all earlier is told nothing" {
  play(() => {
    (ann, olga) = april_tenth()
    place(olga, :baptiste, :hill, "04-01", "04-05")
    place(olga, :baptiste, :palm, "04-06", "04-10")
    expect told(olga, () => samples.resize(olga, :baptiste, 2, "04-10")) == ([0, 1, 0], [1, 0])
    expect lodgers(ann, 1)[1..] == [
      "Baptiste 3 people Apr 6, 2027 to Apr 9, 2027",
      "Baptiste 2 people Apr 10, 2027 to Apr 10, 2027",
    ]
    expect lodgers(signed_in("bo"), 2)[0] == "Baptiste 3 people Apr 1, 2027 to Apr 5, 2027"
  })
}

fn lodgers(owner: TestClient, number: Int) -> List<Text> {
  owner.open_tab("/offers/{number}")
    .texts(css(".stays tbody td"))
    .chunks(3)
    .map(row => row.join(" "))
}

// It's 09:00 on April 10 in UTC, which is still April 9 in Honolulu.
test "the page takes a size from 1 to 30, and no night after the device's own" {
  play(() => {
    (_, olga) = april_tenth()
    olga.open_tab("/", browser: "olga's").close()
    tab = open_blank_tab(browser: "olga's")
    tab.set_time_zone("Pacific/Honolulu")
    tab.visit("/households/1")
    tab.click("Change the size")
    expect tab.value("First night") == "2027-04-09"
    tab.type("People", each("0", "31"))
    tab.click("Save the size")
    expect tab.is_visible("Enter from 1 to 30 people.")
    tab.type("People", "3")
    tab.type("First night", "2027-04-10")
    expect told(olga, () => tab.click("Save the size")) == ([0, 0, 0], [0, 0])
    expect tab.count(css(".field-error")) == 1
    tab.type("First night", "2027-04-08")
    tab.click("Save the size")
    expect sized_stays(olga, :joseph)[1] == "Palm Court 04-08 04-30 for 3"
  })
}

test "a household that shrinks from an earlier night frees its beds from then" {
  play(() => {
    (_, olga) = april_tenth()
    find = Server.rooms.find(2, day("05-01"))
    expect olga.send(find).map(it => it.property) == ["Palm Court"]
    samples.resize(olga, :joseph, 2, "04-05")
    expect sized_stays(olga, :joseph) == [
      "Palm Court 03-01 04-04 for 4",
      "Palm Court 04-05 04-30 for 2",
      "Hill House 05-01 12-31 for 2",
    ]
    expect olga.send(find).map(it => "{it.property} {it.last}")
      == ["Hill House 2027-12-31", "Palm Court 2027-08-31"]
  })
}

test "a stay that begins on the first night or later isn't divided" {
  play(() => {
    (_, olga) = april_tenth()
    samples.resize(olga, :joseph, 3, each("03-01", "0000-01-01"))
    expect sized_stays(olga, :joseph)
      == ["Palm Court 03-01 04-30 for 3", "Hill House 05-01 12-31 for 3"]
  })
}

test "a second change of size divides again, and joins nothing" {
  play(() => {
    (_, olga) = april_tenth()
    samples.resize(olga, :joseph, 5, "04-10")
    samples.resize(olga, :joseph, 3, "04-01")
    expect sized_stays(olga, :joseph) == [
      "Palm Court 03-01 03-31 for 4", "Palm Court 04-01 04-09 for 3",
      "Palm Court 04-10 04-30 for 3", "Hill House 05-01 12-31 for 3",
    ]
  })
}

test "a stay that already has the new size is left alone" {
  play(() => {
    (_, olga) = april_tenth()
    samples.resize(olga, :joseph, 5, "04-10")
    samples.resize(olga, :joseph, 4, "04-01")
    expect sized_stays(olga, :joseph) == [
      "Palm Court 03-01 04-09 for 4",
      "Palm Court 04-10 04-30 for 4",
      "Hill House 05-01 12-31 for 4",
    ]
  })
}

test "a stay of another size takes no more nights, and a new one has the present size" {
  play(() => {
    (_, olga) = april_tenth()
    samples.resize(olga, :joseph, 5, "04-10")
    id = copy olga.send(Server.household_page.get(1)).stays[1].id
    olga.send(Server.stays.remove(seen_household(olga, 1), 1, id))
    expect change_stay(olga, :joseph, each("03-01", "03-05"), "04-10") fails e
      and e.message
        == "This stay is for 4 people, and Joseph now has 5, so it can't take more nights. Add a new stay for those."
    change_stay(olga, :joseph, "03-01", "04-08")
    place(olga, :joseph, :palm, "04-09", "04-30")
    expect sized_stays(olga, :joseph) == [
      "Palm Court 03-01 04-08 for 4",
      "Palm Court 04-09 04-30 for 5",
      "Hill House 05-01 12-31 for 5",
    ]
  })
}

test "nothing is recorded if nothing would change, but the present size can reach further back" {
  play(() => {
    (_, olga) = april_tenth()
    expect told(olga, () => samples.resize(olga, :joseph, 4, "04-10")) == ([0, 0, 0], [0, 0])
    samples.resize(olga, :joseph, 5, "04-10")
    expect told(olga, () => samples.resize(olga, :joseph, 5, "04-08")) == ([1, 1, 0], [1, 0])
    expect last_entry(olga, "/households/1")
      == "olga applied the present size of 5 people as of Apr 8, 2027, and changed the stay at Palm Court from 4 people to 5 people, Apr 8, 2027 to Apr 9, 2027."

    samples.resize(olga, :baptiste, 30, "04-10")
    expect last_entry(olga, "/households/2")
      == "olga changed the size from 3 people to 30 people as of Apr 10, 2027."
  })
}

test "a later night, an owner, a screen that's out of date and a closed household are refused" {
  play(() => {
    (ann, olga) = april_tenth()
    stale = seen_household(olga, 1)
    change_stay(officer("omar"), :joseph, "03-02", "04-30")
    expect told(olga, () => {
      expect samples.resize(olga, :joseph, 5, "04-12") fails e
        and e.message == "Give tonight or an earlier night."
      expect ann.send(Server.resizing.resize(seen_household(olga, 1), 5, day("04-10"))) fails e
        and e.kind is :forbidden
      expect olga.send(Server.resizing.resize(stale, 5, day("04-10"))) fails e
        and e.code == "changed_elsewhere"
      expect samples.resize(olga, :charles, 5, "04-10") fails e
        and e.message == "Charles is closed, and keeps its size unless it's reopened."
    }) == ([0, 0, 0], [0, 0])

    expect not olga.open_tab("/households/3").is_visible("Change the size")

    // April 11 begins in the far east at 10:00 in UTC.
    expect samples.resize(olga, :joseph, 5, "04-11") fails e and e.kind is :invalid
    wait(1h)
    samples.resize(olga, :joseph, 5, "04-11")
  })
}

test "a colleague's change under the open dialog stops the next press" {
  play(() => {
    (_, olga) = april_tenth()
    tab = olga.open_tab("/households/1")
    tab.click("Change the size")
    tab.type("People", "5")
    samples.resize(officer("omar"), :joseph, 3, "04-10")
    wait(10s)
    expect told(olga, () => tab.click("Save the size")) == ([0, 0, 0], [0, 0])
    expect tab.has_text(css("dialog"), "It now has 3 people.")
  })
}

test "a household can't outgrow its beds, and the refusal names the first night that's short" {
  play(() => {
    (_, olga) = april_tenth()
    before = sized_stays(olga, :joseph)
    expect samples.resize(olga, :joseph, 6, "04-10") fails e
      and e.message == "May 1, 2027 has 5 free beds at Hill House, and Joseph needs 6."
    place(olga, :baptiste, :palm, "04-20", "04-20")
    expect told(olga, () => {
      expect samples.resize(olga, :joseph, 6, "04-10") fails e
        and e.message == "April 20, 2027 has 5 free beds at Palm Court, and Joseph needs 6."
    }) == ([0, 0, 0], [0, 0])

    expect sized_stays(olga, :joseph) == before
    expect olga.send(Server.household_page.get(1)).profile.size == 4
  })
}

test "a change of size can't reach a stay at the officer's own property, or at a final agreement" {
  play(() => {
    (_, olga) = april_tenth()
    before = sized_stays(olga, :joseph)
    promote("ann")
    expect samples.resize(signed_in("ann"), :joseph, 3, "04-10") fails e
      and e.message.starts_with("Palm Court is your own")

    (ann, later) = days_later(145)
    expect samples.resize(later, :joseph, 3, "04-30") fails e
      and e.message.contains("at Palm Court are over")
    expect sized_stays(later, :joseph) == before
    samples.resize(ann, :joseph, 3, "05-01")
    expect sized_stays(later, :joseph)
      == ["Palm Court 03-01 04-30 for 4", "Hill House 05-01 12-31 for 3"]

    // The stay at Palm Court has this size already, so it isn't in the way.
    samples.resize(ann, :joseph, 4, "03-01")
    expect sized_stays(later, :joseph) == before
  })
}

test "two officers give the last bed to two households at once, and just one grows" {
  play(() => {
    officers = [two_agreements().1, officer("omar")]
    place(officers[0], :baptiste, :palm, "03-01", "03-31")
    place(officers[0], :charles, :palm, "03-01", "03-31")
    versions = [seen_household(officers[0], 2), seen_household(officers[1], 3)]
    statuses = race_statuses([
      officers[0].new_call(Server.resizing.resize(versions[0], 4, day("03-01"))),
      officers[1].new_call(Server.resizing.resize(versions[1], 5, day("03-01"))),
    ])

    expect statuses.sorted() == [200, 400]
    expect officers[0].send(Server.shelter.taken(day("03-01"))).get(1) == 8
    expect [2, 3].map(
      number => Int(officers[0].send(Server.household_page.get(number)).profile.size)
    ) == if statuses[0] == 200 { [4, 4] } else { [3, 5] }
  })
}

test "an offer's history gives each stay's own size, when it's resized, cut or removed" {
  play(() => {
    (ann, olga) = april_tenth()
    samples.resize(olga, :joseph, 5, "04-10")
    expect told(olga, () => samples.resize(olga, :joseph, 3, "04-01")) == ([1, 1, 1], [1, 1])
    expect last_entry(ann, "/offers/1")
      == "olga changed the stay for Joseph from 4 people to 3 people, Apr 1, 2027 to Apr 9, 2027, and changed the stay for Joseph from 5 people to 3 people, Apr 10, 2027 to Apr 30, 2027."
    expect told(olga, () => samples.close(olga, :joseph, "03-30")) == ([1, 1, 1], [1, 1])
    expect last_entry(ann, "/offers/1")
      == "olga changed the stay for Joseph (4 people), which was Mar 1, 2027 to Mar 31, 2027 and is now Mar 1, 2027 to Mar 30, 2027, and removed the stay for Joseph (3 people), Apr 1, 2027 to Apr 9, 2027, and removed the stay for Joseph (3 people), Apr 10, 2027 to Apr 30, 2027."
    remove_stay(olga, :joseph)
    expect last_entry(ann, "/offers/1")
      == "olga removed the stay for Joseph (4 people), Mar 1, 2027 to Mar 30, 2027."
  })
}

test "the server refuses a size of 0 or 31, whatever the page does" {
  play(() => {
    (_, olga) = april_tenth()
    (size, status) = each((0, 400), (31, 400), (5, 200))
    seen = `{"number":1,"entries":4}`
    body = "\{\"seen\":{seen},\"size\":{size},\"first\":\"2027-04-10\"}"
    expect olga.post("/_calls/resizing/resize", body).status() == status
  })
}
