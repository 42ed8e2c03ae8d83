import random
import test_tabs { BrowserTab, css }
import server/scenarios { TestClient, wait }
import ./account { signed_in }
import ./main { play }
import ./people { promote }
import ./samples {
  Family, accept_new_offer, day, days_later, officer, place, seen_household, set_opening, stays_of,
  two_agreements,
}
import ./stays

with scenarios, test_tabs

fn rooms_for(reader: TestClient, who: Family, first: Str) -> List<Text> {
  reader.send(Server.rooms.find(who.number(), day(first))).map(it => "{it.property} {it.last}")
}

test "the longest room comes first, and a tie goes to the earlier offer" {
  play(() => {
    (_, olga) = two_agreements()
    place(olga, :joseph, :palm, "06-10", "08-31")
    expect rooms_for(olga, :charles, "04-01") == ["Hill House 2027-12-31", "Palm Court 2027-06-09"]
    expect rooms_for(olga, :charles, "03-31") == ["Palm Court 2027-06-09"]
    expect rooms_for(olga, :charles, "06-10") == ["Hill House 2027-12-31"]
    expect rooms_for(olga, :joseph, "04-01") == ["Palm Court 2027-06-09", "Hill House 2027-06-09"]
    expect rooms_for(olga, :joseph, "06-10").is_empty()
    expect rooms_for(olga, :baptiste, "08-31") == ["Hill House 2027-12-31", "Palm Court 2027-08-31"]
    expect rooms_for(olga, :baptiste, each("0000-01-01", "9999-12-31")).is_empty()
  })
}

test "no room is shown outside a waiting request, at a final agreement or after a last night" {
  play(() => {
    _ = two_agreements()
    (_, olga) = days_later(9)
    set_opening(olga, "03-05")
    expect rooms_for(olga, :charles, "03-04").is_empty()
    expect rooms_for(olga, :charles, "03-05") == ["Palm Court 2027-08-31"]

    (_, later) = days_later(176)
    expect rooms_for(later, :charles, "04-01") == ["Hill House 2027-12-31"]
    samples.close(later, :charles, "04-01")
    expect rooms_for(later, :charles, "04-01") == ["Hill House 2027-04-01"]
    expect rooms_for(later, :charles, "04-02").is_empty()
  })
}

test "choosing a room fills in its last night, which the officer shortens" {
  play(() => {
    (_, olga) = two_agreements()
    place(olga, :joseph, :palm, "06-10", "08-31")
    tab = olga.open_tab("/households/3")
    expect tab.value("From the night of") == "2027-03-01"
    expect tab.texts(css(".rooms td a")) == ["Palm Court"]
    tab.type("From the night of", "2027-04-01")
    expect tab.texts(css(".rooms td small")) == ["Offer 2 · Roseau", "Offer 1 · Marigot"]
    expect tab.texts(css(".until")) == ["Dec 31, 2027", "Jun 9, 2027"]
    tab.click("Choose Palm Court")
    expect (tab.value("First night"), tab.value("Last night")) == ("2027-04-01", "2027-06-09")
    tab.type("Last night", "2027-05-31")
    tab.click("Save the stay")
    expect tab.texts(css(".stays .nights")) == ["Apr 1, 2027 to May 31, 2027"]
    expect tab.is_visible("Charles is at Palm Court that night, and until May 31, 2027.")
  })
}

test "if a colleague takes the beds under an open dialog, it stays and says why it's refused" {
  play(() => {
    (olga, omar) = (two_agreements().1, officer("omar"))
    tab = olga.open_tab("/households/3")
    tab.click("Choose Palm Court")
    place(omar, :joseph, :palm, "03-01", "03-31")
    wait(10s)
    expect tab.texts(css(".until")).is_empty()
    tab.click("Save the stay")
    expect tab.is_visible("March 1, 2027 has 3 free beds at Palm Court, and Charles needs 4.")
    expect stays_of(olga, :charles).is_empty()
  })
}

test "an officer sees the room and the stays at her own property, but has no buttons for them" {
  play(() => {
    place(two_agreements().1, :baptiste, :palm, "06-01", "06-30")
    promote("ann")
    tab = signed_in("ann").open_tab("/households/2")
    expect tab.texts(css("td .badge")) == ["Your own", "Your own"]
    expect tab.count(css("td button")) == 0
  })
}

fn whereabouts(tab: BrowserTab, night: time.Date) -> List<Text> {
  tab.type("From the night of", "{night}")
  tab.texts(css(".rooms > p"))
}

test "a household is there until the end of its unbroken run, however many stays that is" {
  play(() => {
    _ = two_agreements()
    (_, olga) = days_later(40)  // April 10.
    place(olga, :joseph, :palm, "03-01", "04-30")
    place(olga, :joseph, :hill, "05-01", "12-31")
    samples.resize(olga, :joseph, 4, "04-10")
    tab = olga.open_tab("/households/1")
    expect whereabouts(tab, day("04-09"))
      == ["Joseph is at Palm Court that night, and until Apr 30, 2027."]
    expect whereabouts(tab, day("05-01"))
      == ["Joseph is at Hill House that night, and until Dec 31, 2027."]

    for (first, last) in [
      ("04-10", "04-15"), ("04-16", "04-20"), ("04-21", "04-25"), ("04-27", "04-30"),
    ] {
      place(olga, :baptiste, :palm, first, last)
    }

    tab.visit("/households/2")
    expect tab.is_visible("Baptiste is at Palm Court that night, and until Apr 25, 2027.")
    expect whereabouts(tab, day("04-27"))
      == ["Baptiste is at Palm Court that night, and until Apr 30, 2027."]
    expect stays_of(olga, :baptiste).size == 4
  })
}

fn april(number: Int) -> time.Date { day("04-{number.zero_pad(2)}") }

test "on any night, a household is there until it next sleeps anywhere else" (seed: u32) {
  set_time_limit(3m)
  play(() => {
    // Offer 3 is another agreement that's called Palm Court.
    (ann, olga) = two_agreements()
    accept_new_offer(ann, olga, 9_000)
    set_opening(olga, "04-01", number: 3)

    // `beds` has the offer for each night of April, by its number, or 0 if there's none.
    var rng = random.new(seed), beds = List.filled(31, 0), booked = List<(Int, Int, Int)>()
    var first = 1, offer = 1
    while first <= 12 {
      last = first + rng.below(2)
      if rng.below(2) == 0 { offer = rng.below(4) }
      for night in first..=last { beds[night] = offer }
      if offer > 0 { booked.push((offer, first, last)) }
      first = last + 1
    }

    rng.shuffle(edit booked)
    for (number, from, to) in booked {
      olga.send(Server.stays.place(seen_household(olga, 2), number, april(from), april(to)))
    }

    tab = olga.open_tab("/households/2")
    for night in 1..=12 {
      if beds[night] == 0 {
        expect whereabouts(tab, april(night)).is_empty()
        continue
      }

      var until = night
      while beds[until + 1] == beds[night] { until += 1 }
      property = if beds[night] == 2 { "Hill House" } else { "Palm Court" }
      expect whereabouts(tab, april(night))
        == ["Baptiste is at {property} that night, and until Apr {until}, 2027."]
    }
  })
}
