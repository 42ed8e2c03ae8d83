import test_tabs { BrowserTab, css, open_blank_tab }
import server/scenarios { TestClient, checkpoint, wait }
import ./answers
import ./decisions
import ./main { play }
import ./offer_page
import ./rooms
import ./samples {
  change_stay, day, days_later, officer, palm_court_opening, place, race_statuses, seen,
  seen_household, set_opening, stays_of, two_agreements,
}
import ./shelter
import ./stays

with scenarios, test_tabs

fn agreed_nights(reader: TestClient, number: Int) -> Nights? {
  reader.send(Server.shelter.agreements())[number - 1].nights
}

test "an opening day can't be moved or cleared so as to leave a stay outside the nights" {
  play(() => {
    (_, olga) = two_agreements()
    place(olga, :charles, :hill, "04-10", "12-31")
    place(olga, :joseph, :palm, "03-01", "03-31")
    tab = olga.open_tab("/offers/2")
    tab.click("Set the opening day")
    tab.type("First night", each("2027-04-11", "", "2027-03-31"))
    tab.click("Save the day")
    expect tab.is_visible(
      "That would leave stays outside the agreed nights. First change or remove those of Charles."
    )
    expect agreed_nights(olga, 2) == Nights { first: day("04-01"), last: day("12-31") }

    tab.type("First night", "2027-04-10")
    tab.click("Save the day")
    expect agreed_nights(olga, 2) == Nights { first: day("04-10"), last: day("2028-01-09") }
  })
}

test "while a request waits, a stay has to fit both the old nights and the new" {
  play(() => {
    _ = two_agreements()
    (ann, olga) = days_later(9)
    set_opening(olga, "04-01")
    shown_to_ann = seen(ann, 1)
    expect place(olga, :joseph, :palm, "03-15", "04-30") fails e
      and e.message
        == "March 15, 2027 can't be used at Palm Court while its owner is being asked to move the nights to April 1, 2027 to September 30, 2027."
    expect place(olga, :joseph, :palm, "04-01", "09-30") fails e
      and e.message.starts_with("September 1, 2027 is outside the agreed nights")
    place(olga, :joseph, :palm, "04-01", "08-31")

    // Her screen is from before the stay.
    ann.send(Server.answers.agree_opening(shown_to_ann))
    change_stay(olga, :joseph, "04-01", "09-30")
    expect stays_of(olga, :joseph) == ["Palm Court 2027-04-01 2027-09-30"]
  })
}

test "tonight's beds count as free while a request waits, though nobody can be given them" {
  play(() => {
    _ = two_agreements()
    (ann, olga) = days_later(9)
    set_opening(olga, "04-01")
    tab = olga.open_tab("/shelter")
    expect tab.texts(css(".stats dd"))[..4] == ["8", "0", "8", "5"]
    expect olga.send(Server.rooms.find(1, day("03-10"))).is_empty()

    ann.send(Server.answers.agree_opening(seen(ann, 1)))
    tab.reload()
    expect tab.texts(css(".stats dd"))[..4] == ["0", "0", "0", "13"]

    // The new day isn't over, so it moves without a request.
    set_opening(olga, "04-05")
    expect agreed_nights(olga, 1) == Nights { first: day("04-05"), last: day("10-04") }
  })
}

test "a request that would strand stays is refused, and names each of their households once" {
  play(() => {
    _ = two_agreements()
    (_, olga) = days_later(9)
    place(olga, :charles, :palm, "03-01", "03-01")
    place(olga, :charles, :palm, "03-03", "03-03")
    place(olga, :joseph, :palm, "03-05", "04-30")
    place(olga, :baptiste, :palm, "04-01", "04-30")
    expect set_opening(olga, "04-01") fails e and e.message.ends_with("of Joseph, Charles.")
    expect set_opening(olga, none) fails e and e.message.ends_with("of Joseph, Baptiste, Charles.")
  })
}

test "while the owner is asked to clear the day, the agreement takes no stays" {
  play(() => {
    _ = two_agreements()
    (ann, olga) = days_later(9)
    set_opening(olga, none)
    expect place(olga, :joseph, :palm, "04-01", "04-30") fails e
      and e.message.ends_with("is being asked to clear the opening day.")
    ann.send(Server.answers.decline_opening(seen(ann, 1)))
    place(olga, :joseph, :palm, "04-01", "04-30")
  })
}

test "one officer places a household as another moves the opening day, and just one succeeds" {
  play(() => {
    (olga, omar) = (two_agreements().1, officer("omar"))
    (household, offer) = (seen_household(olga, 3), seen(omar, 2))
    statuses = race_statuses([
      omar.new_call(Server.decisions.set_opening(offer, day("05-01"))),
      olga.new_call(Server.stays.place(household, 2, day("04-01"), day("04-30"))),
    ])

    expect statuses.sorted() == [200, 400]
    expect (agreed_nights(olga, 2)?.first, stays_of(olga, :charles).size)
      == if statuses[0] == 200 { (some(day("05-01")), 0) } else { (some(day("04-01")), 1) }
  })
}

fn warnings(tab: BrowserTab) -> List<Text> { tab.texts(css("dialog .past-nights")) }

test "a day whose months are over is refused, and the agreement is left as it was" {
  play(() => {
    palm_court_opening(none)
    (_, olga) = days_later(314)  // January 9, 2028.
    (before, since) = (olga.send(Server.offer_page.get(1)), checkpoint())
    tab = olga.open_tab("/offers/1")
    tab.click("Set the opening day")
    tab.type("First night", "2027-03-05")
    tab.click("Save the day")
    expect tab.is_visible(
      "The last night would be September 4, 2027, which is already over. Check the date."
    )
    wait(1m)
    expect olga.send(Server.offer_page.get(1)) == before and before.actions.has(:cancel)
    expect since.outgoing_calls("MAIL ann@example.com").is_empty()

    tab.type("First night", "2028-03-05")
    expect warnings(tab).is_empty()
    tab.click("Save the day")
    expect agreed_nights(olga, 1) == Nights { first: day("2028-03-05"), last: day("2028-09-04") }
  })
}

test "any other day before today is saved, after a warning with its first and last night" {
  play(() => {
    palm_court_opening(none)
    (_, olga) = days_later(200)  // September 17.
    expect set_opening(olga, "03-16") fails e and e.message.contains("September 15, 2027")
    tab = olga.open_tab("/offers/1")
    tab.click("Set the opening day")
    tab.type("First night", "2027-03-18")
    expect warnings(tab) == [
      "That day has passed. The lodging would run from Mar 18, 2027 to Sep 17, 2027, and the past nights will count as given.",
    ]
    tab.click("Save the day")
    expect agreed_nights(olga, 1) == Nights { first: day("03-18"), last: day("09-17") }
  })
}

test "a request has the same limit and warning, but one that's waiting can still be agreed to" {
  play(() => {
    palm_court_opening("09-01")
    (_, olga) = days_later(200)
    expect set_opening(olga, "03-16") fails e and e.message.contains("September 15, 2027")
    tab = olga.open_tab("/offers/1")
    tab.click("Ask to change the opening day")
    expect warnings(tab).is_empty()
    tab.type("First night", "2027-03-18")
    expect warnings(tab) is [warning] and warning.contains("Mar 18, 2027 to Sep 17, 2027")
    tab.click("Ask the owner")
    tab.close()

    (ann, later) = days_later(3)
    ann.send(Server.answers.agree_opening(seen(ann, 1)))
    expect agreed_nights(later, 1) == Nights { first: day("03-18"), last: day("09-17") }
  })
}

test "the warning goes by the date on the officer's device" {
  play(() => {
    palm_court_opening(none)
    days_later(200).1.open_tab("/", browser: "olga's").close()
    (zone, yesterday, today) =
      each(("UTC", "2027-09-16", "2027-09-17"), ("Pacific/Honolulu", "2027-09-15", "2027-09-16"))
    tab = open_blank_tab(browser: "olga's")
    tab.set_time_zone(zone)
    tab.visit("/offers/1")
    tab.click("Set the opening day")
    for past in [yesterday, "0001-01-01"] {
      tab.type("First night", past)
      expect warnings(tab).size == 1
    }

    for other in [today, "9999-12-31", ""] {
      tab.type("First night", other)
      expect warnings(tab).is_empty()
    }
  })
}
