import calls { Edit }
import server/scenarios { TestClient }
import ../share/profile { Profile }
import ./household_page
import ./households
import ./main { play }
import ./rooms
import ./samples {
  Family, change_stay, day, days_later, joseph, place, seen_household, two_agreements,
}

with scenarios

// It's April 10. Joseph has 4 people, at Palm Court from March 1 to April 30 and at Hill House from
// May 1 to December 31. Baptiste has 3 and no stays, and Charles is closed. Returns Ann and Olga.
fn april_tenth() -> (TestClient, TestClient) {
  (_, olga) = two_agreements()
  _ = olga.send(Server.households.correct(1, Edit.of(joseph, Profile { ..joseph, size: 4 })))
  place(olga, :joseph, :palm, "03-01", "04-30")
  place(olga, :joseph, :hill, "05-01", "12-31")
  samples.close(olga, :charles, "03-01")
  days_later(40)
}

// Each is like "Palm Court 03-01 04-30 for 4".
fn sized_stays(reader: TestClient, who: Family) -> List<Text> {
  reader.send(Server.household_page.get(who.number())).stays.map(
    it => "{it.property} {it.nights.first} {it.nights.last} for {it.people}".replace("2027-", "")
  )
}

test "a household that shrinks from an earlier night frees its beds from then" {
  play(() => {
    (_, olga) = april_tenth()
    find = Server.rooms.find(2, day("05-01"))
    expect olga.send(find).map(it => it.property) == ["Palm Court"]
    samples.resize(olga, :joseph, 2, "04-05")
    expect sized_stays(olga, :joseph) == [
      "Palm Court 03-01 04-04 for 4",
      "Palm Court 04-05 04-30 for 2",
      "Hill House 05-01 12-31 for 2",
    ]
    expect olga.send(find).map(it => "{it.property} {it.last}")
      == ["Hill House 2027-12-31", "Palm Court 2027-08-31"]
  })
}

test "a stay that begins on the first night or later isn't divided" {
  play(() => {
    (_, olga) = april_tenth()
    samples.resize(olga, :joseph, 3, each("03-01", "0000-01-01"))
    expect sized_stays(olga, :joseph)
      == ["Palm Court 03-01 04-30 for 3", "Hill House 05-01 12-31 for 3"]
  })
}

test "a second change of size divides again, and joins nothing" {
  play(() => {
    (_, olga) = april_tenth()
    samples.resize(olga, :joseph, 5, "04-10")
    samples.resize(olga, :joseph, 3, "04-01")
    expect sized_stays(olga, :joseph) == [
      "Palm Court 03-01 03-31 for 4", "Palm Court 04-01 04-09 for 3",
      "Palm Court 04-10 04-30 for 3", "Hill House 05-01 12-31 for 3",
    ]
  })
}

test "a stay that already has the new size is left alone" {
  play(() => {
    (_, olga) = april_tenth()
    samples.resize(olga, :joseph, 5, "04-10")
    samples.resize(olga, :joseph, 4, "04-01")
    expect sized_stays(olga, :joseph) == [
      "Palm Court 03-01 04-09 for 4",
      "Palm Court 04-10 04-30 for 4",
      "Hill House 05-01 12-31 for 4",
    ]
  })
}

test "a stay of another size takes no more nights, and a new one has the present size" {
  play(() => {
    (_, olga) = april_tenth()
    samples.resize(olga, :joseph, 5, "04-10")
    id = copy olga.send(Server.household_page.get(1)).stays[1].id
    olga.send(Server.stays.remove(seen_household(olga, 1), 1, id))
    expect change_stay(olga, :joseph, each("03-01", "03-05"), "04-10") fails e
      and e.message
        == "This stay is for 4 people, and Joseph now has 5, so it can't take more nights. Add a new stay for those."
    change_stay(olga, :joseph, "03-01", "04-08")
    place(olga, :joseph, :palm, "04-09", "04-30")
    expect sized_stays(olga, :joseph) == [
      "Palm Court 03-01 04-08 for 4",
      "Palm Court 04-09 04-30 for 5",
      "Hill House 05-01 12-31 for 5",
    ]
  })
}
