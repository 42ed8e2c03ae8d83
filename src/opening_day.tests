import tasks
import test_tabs
import server/scenarios { TestClient }
import ./answers
import ./decisions
import ./main { play }
import ./samples {
  change_stay, day, days_later, officer, place, remove_stay, seen, seen_household, set_opening,
  stays_of, two_agreements,
}
import ./shelter
import ./stays

with scenarios, test_tabs

fn agreed_nights(reader: TestClient, number: Int) -> Nights? {
  reader.send(Server.shelter.agreements())[number - 1].nights
}

test "an opening day can't be moved or cleared so as to leave a stay outside the nights" {
  play(() => {
    (_, olga) = two_agreements()
    place(olga, :charles, :hill, "04-10", "12-31")
    place(olga, :joseph, :palm, "03-01", "03-31")
    tab = olga.open_tab("/offers/2")
    tab.click("Set the opening day")
    tab.type("First night", each("2027-04-11", "", "2027-03-31"))
    tab.click("Save the day")
    expect tab.is_visible(
      "That would leave stays outside the agreed nights. First change or remove those of Charles."
    )
    expect agreed_nights(olga, 2) == Nights { first: day("04-01"), last: day("12-31") }

    tab.type("First night", "2027-04-10")
    tab.click("Save the day")
    expect agreed_nights(olga, 2) == Nights { first: day("04-10"), last: day("2028-01-09") }
  })
}

test "while a request waits, a stay has to fit both the old nights and the new" {
  play(() => {
    _ = two_agreements()
    (ann, olga) = days_later(9)
    set_opening(olga, "2027-04-01")
    shown_to_ann = seen(ann, 1)
    expect place(olga, :joseph, :palm, "03-15", "04-30") fails e
      and e.message
        == "March 15, 2027 can't be used at Palm Court while its owner is being asked to move the nights to April 1, 2027 to September 30, 2027."
    expect place(olga, :joseph, :palm, "04-01", "09-30") fails e
      and e.message.starts_with("September 1, 2027 is outside the agreed nights")
    place(olga, :joseph, :palm, "04-01", "08-31")

    // Her screen is from before the stay.
    ann.send(Server.answers.agree_opening(shown_to_ann))
    change_stay(olga, :joseph, "04-01", "09-30")
    expect stays_of(olga, :joseph) == ["Palm Court 2027-04-01 2027-09-30"]
  })
}

test "a request that would strand stays is refused, and names each of their households once" {
  play(() => {
    _ = two_agreements()
    (_, olga) = days_later(9)
    place(olga, :charles, :palm, "03-01", "03-01")
    place(olga, :charles, :palm, "03-03", "03-03")
    place(olga, :joseph, :palm, "03-05", "04-30")
    place(olga, :baptiste, :palm, "04-01", "04-30")
    expect set_opening(olga, "2027-04-01") fails e and e.message.ends_with("of Joseph, Charles.")
    expect set_opening(olga, "") fails e and e.message.ends_with("of Joseph, Baptiste, Charles.")
  })
}

test "while the owner is asked to clear the day, the agreement takes no stays" {
  play(() => {
    _ = two_agreements()
    (ann, olga) = days_later(9)
    set_opening(olga, "")
    expect place(olga, :joseph, :palm, "04-01", "04-30") fails e
      and e.message.ends_with("is being asked to clear the opening day.")
    ann.send(Server.answers.decline_opening(seen(ann, 1)))
    place(olga, :joseph, :palm, "04-01", "04-30")
  })
}

test "one officer places a household as another moves the opening day, and just one succeeds" {
  play(() => {
    (olga, omar) = (two_agreements().1, officer("omar"))
    (household, offer) = (seen_household(olga, 3), seen(omar, 2))
    statuses = simulate(only: [], () => tasks.map_index(2, i => {
      if i == 0 {
        return omar.post_call(Server.decisions.set_opening(offer, day("05-01"))).status()
      }

      olga.post_call(Server.stays.place(household, 2, day("04-01"), day("04-30"))).status()
    }))

    expect statuses.sorted() == [200, 400]
    expect (agreed_nights(olga, 2)?.first, stays_of(olga, :charles).size)
      == if statuses[0] == 200 { (some(day("05-01")), 0) } else { (some(day("04-01")), 1) }
  })
}
