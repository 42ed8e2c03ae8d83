import test_tabs { BrowserTab, css, open_blank_tab }
import server/scenarios { TestClient, checkpoint, kill, last_as_reply, start, wait }
import ./account { joined, signed_in }
import ./answers
import ./budget
import ./decisions
import ./main { play }
import ./offer_page
import ./rooms
import ./samples {
  accept_new_offer, change_stay, day, days_later, officer, officer_with, palm_court,
  palm_court_opening, place, race_statuses, seen, seen_household, set_opening, stays_of,
  two_agreements,
}
import ./shelter
import ./stays

with scenarios, test_tabs

fn agreed_nights(reader: TestClient, number: Int) -> Nights? {
  reader.send(Server.shelter.agreements())[number - 1].nights
}

// ## Setting the day, and asking to change it

test "an officer sets the opening day, but not to before the deal" {
  play(() => {
    (ann, olga) = (joined("ann"), officer_with(30_000))
    accept_new_offer(ann, olga, 9_000)
    tab = olga.open_tab("/offers/1")
    tab.click("Set the opening day")
    tab.type("First night", "2027-02-01")
    tab.click("Save the day")
    expect tab.is_visible("The beds can't open before the offer was accepted.")
    tab.type("First night", "2027-03-20")
    tab.click("Save the day")
    expect not tab.is_visible("Cancel the agreement")
    expect olga.send(Server.decisions.cancel(seen(olga, 1), 0, "Oops")) fails e
      and e.message.contains("its beds have an opening day")
    expect ann.open_tab("/offers/1").has_text(css(".next-step"), "Mar 20, 2027 to Sep 19, 2027")
  })
}

// Expects these nights on Ann's page, on the shelter screen and in the spreadsheet.
fn expect_nights(ann: TestClient, olga: TestClient, shown: Str, in_sheet: Str) {
  (home, office) = (ann.open_tab("/offers/1"), olga.open_tab("/shelter"))
  expect home.has_text(css(".next-step"), "The lodging runs from {shown}.")
  expect office.texts(css(".nights")) == [shown]
  office.click("Download agreements")
  files = office.downloads()
  expect files[files.size - 1].text().replace("\"", "").lines()[1].ends_with(in_sheet)
  home.close()
  office.close()
}

test "an opening day that's over moves only when its owner agrees" {
  play(() => {
    palm_court_opening("03-01")
    ((ann, olga), since) = (days_later(150), checkpoint())
    office = olga.open_tab("/offers/1")
    office.click("Ask to change the opening day")
    expect office.has_text(css("dialog"), "The nights stay Mar 1, 2027 to Aug 31, 2027 unless")
    office.type("First night", "2027-08-01")
    office.click("Ask the owner")
    expect office.texts(css(".actions > *")) == ["Take back the request"]
    wait(1m)
    expect last_as_reply(since.outgoing_calls("MAIL ann@example.com"))
      .contains("offer 1: the office asks to change the opening day")
    expect_nights(ann, olga, "Mar 1, 2027 to Aug 31, 2027", "2027-03-01,2027-08-31")
    expect olga.open_tab("/shelter").texts(css(".stats dd"))[0] == "8"

    home = ann.open_tab("/")
    expect home.is_visible("The office asks to move the opening day to Aug 1, 2027. Please answer.")
    home.click("Palm Court")
    expect home.has_text(css(".next-step"), "which would make it Aug 1, 2027 to Jan 31, 2028.")
    home.click("Decline")
    home.click("Decline the request")
    expect_nights(ann, olga, "Mar 1, 2027 to Aug 31, 2027", "2027-03-01,2027-08-31")

    set_opening(olga, "08-01")
    expect olga.send(Server.answers.agree_opening(seen(olga, 1))) fails e and e.kind is :forbidden
    kill()
    start([])
    home.reload()
    home.click("Agree")
    expect home.texts(css("dialog dd"))
      == ["Mar 1, 2027 to Aug 31, 2027", "Aug 1, 2027 to Jan 31, 2028"]
    home.click("Agree to the new nights")
    expect home.count(css("dialog")) == 0
    expect_nights(ann, olga, "Aug 1, 2027 to Jan 31, 2028", "2027-08-01,2028-01-31")
    expect home.texts(css(".timeline p"))[4..] == [
      "olga asked to move the opening day to Aug 1, 2027.",
      "ann declined to change the opening day.",
      "olga asked to move the opening day to Aug 1, 2027.",
      "ann agreed to move the opening day to Aug 1, 2027.",
    ]
  })
}

test "an owner who has given five months of six isn't bound to six more without agreeing" {
  play(() => {
    (ann, olga) = (joined("ann"), officer_with(30_000))
    accept_new_offer(ann, olga, 12_000)
    set_opening(olga, "03-01")
    wait(24h * 150)

    officer = signed_in("olga")
    set_opening(officer, each<Str?>("08-01", none))
    expect officer.open_tab("/shelter").texts(css(".nights")) == ["Mar 1, 2027 to Aug 31, 2027"]
  })
}

test "a day that's moved in time needs no yes, and an unanswered request lapses" {
  play(() => {
    palm_court_opening("04-01")
    var (ann, olga) = days_later(19)  // March 20
    set_opening(olga, "04-10")
    expect_nights(ann, olga, "Apr 10, 2027 to Oct 9, 2027", "2027-04-10,2027-10-09")

    (ann, olga) = days_later(23)  // April 12
    set_opening(olga, none)
    expect olga.send(Server.decisions.cancel(seen(olga, 1), 0, "Sold.")) fails e
      and e.kind is :invalid

    (ann, olga) = days_later(182)  // October 11
    expect ann.send(Server.answers.agree_opening(seen(ann, 1))) fails e
      and e.message.contains("The agreed months are over")
    expect_nights(ann, olga, "Apr 10, 2027 to Oct 9, 2027", "2027-04-10,2027-10-09")
    home = ann.open_tab("/")
    expect home.count(css(".alert")) == 0
    home.click("Palm Court")
    expect home.has_text(css(".next-step"), "request to clear the opening day has lapsed.")
    expect home.count(css(".actions > *")) == 0
    expect home.texts(css(".timeline p"))[5..] == [
      "olga asked to clear the opening day.",
      "This lapsed unanswered when the agreed months were over.",
    ]
  })
}

test "a deal has one request at a time, which an officer can take back" {
  play(() => {
    palm_court_opening("03-01")
    ((ann, olga), since) = (days_later(2), checkpoint())
    set_opening(olga, "04-01")
    first = seen(ann, 1)
    expect set_opening(olga, "05-01") fails e and e.message.contains("hasn't answered")
    tab = olga.open_tab("/offers/1")
    tab.click("Take back the request")
    tab.click("Take it back")
    expect tab.is_visible("olga took back the request to change the opening day.")
    wait(1m)
    expect last_as_reply(since.outgoing_calls("MAIL ann@example.com"))
      .contains("offer 1: the office no longer asks to change the opening day")

    // Her yes to the first request isn't a yes to the next.
    set_opening(olga, none)
    expect ann.send(Server.answers.agree_opening(first)) fails e and e.code == "changed_elsewhere"
    home = ann.open_tab("/offers/1")
    home.click("Agree")
    expect home.is_visible("6 months from a day that the office will set later")
    home.click("Agree to the new nights")
    olga.send(Server.decisions.cancel(seen(olga, 1), 0, "Sold."))
  })
}

test "an owner who has given all their months isn't bound to more, and the money stays spent" {
  play(() => {
    (ann, olga) = (joined("ann"), officer_with(30_000))
    month = terms.Terms { ..palm_court, estimate: 9_000, months: 1 }
    accept_new_offer(ann, olga, 9_000, terms: month)
    set_opening(olga, "03-01")
    wait(24h * 40)

    officer = signed_in("olga")
    expect set_opening(officer, each<Str?>("05-01", none)) fails e
      and e.message.contains("The agreed months are over")
    tab = officer.open_tab("/offers/1")
    expect tab.has_text(css(".next-step"), "Mar 1, 2027 to Mar 31, 2027")
    expect tab.count(css(".actions > *")) == 0
    expect officer.send(Server.decisions.cancel(seen(officer, 1), 0, "Done.")) fails _
    expect officer.send(Server.budget.current()).accepted == 9_000
  })
}

// ## Stays

test "an opening day can't be moved or cleared so as to leave a stay outside the nights" {
  play(() => {
    (_, olga) = two_agreements()
    place(olga, :charles, :hill, "04-10", "12-31")
    place(olga, :joseph, :palm, "03-01", "03-31")
    tab = olga.open_tab("/offers/2")
    tab.click("Set the opening day")
    tab.type("First night", each("2027-04-11", "", "2027-03-31"))
    tab.click("Save the day")
    expect tab.is_visible(
      "That would leave stays outside the agreed nights. First change or remove those of Charles."
    )
    expect agreed_nights(olga, 2) == Nights { first: day("04-01"), last: day("12-31") }

    tab.type("First night", "2027-04-10")
    tab.click("Save the day")
    expect agreed_nights(olga, 2) == Nights { first: day("04-10"), last: day("2028-01-09") }
  })
}

test "while a request waits, a stay has to fit both the old nights and the new" {
  play(() => {
    _ = two_agreements()
    (ann, olga) = days_later(9)
    set_opening(olga, "04-01")
    shown_to_ann = seen(ann, 1)
    expect place(olga, :joseph, :palm, "03-15", "04-30") fails e
      and e.message
        == "March 15, 2027 can't be used at Palm Court while its owner is being asked to move the nights to April 1, 2027 to September 30, 2027."
    expect place(olga, :joseph, :palm, "04-01", "09-30") fails e
      and e.message.starts_with("September 1, 2027 is outside the agreed nights")
    place(olga, :joseph, :palm, "04-01", "08-31")

    // Her screen is from before the stay.
    ann.send(Server.answers.agree_opening(shown_to_ann))
    change_stay(olga, :joseph, "04-01", "09-30")
    expect stays_of(olga, :joseph) == ["Palm Court 2027-04-01 2027-09-30"]
  })
}

test "tonight's beds count as free while a request waits, though nobody can be given them" {
  play(() => {
    _ = two_agreements()
    (ann, olga) = days_later(9)
    set_opening(olga, "04-01")
    tab = olga.open_tab("/shelter")
    expect tab.texts(css(".stats dd"))[..4] == ["8", "0", "8", "5"]
    expect olga.send(Server.rooms.find(1, day("03-10"))).is_empty()

    ann.send(Server.answers.agree_opening(seen(ann, 1)))
    tab.reload()
    expect tab.texts(css(".stats dd"))[..4] == ["0", "0", "0", "13"]

    // The new day isn't over, so it moves without a request.
    set_opening(olga, "04-05")
    expect agreed_nights(olga, 1) == Nights { first: day("04-05"), last: day("10-04") }
  })
}

test "a request that would strand stays is refused, and names each of their households once" {
  play(() => {
    _ = two_agreements()
    (_, olga) = days_later(9)
    place(olga, :charles, :palm, "03-01", "03-01")
    place(olga, :charles, :palm, "03-03", "03-03")
    place(olga, :joseph, :palm, "03-05", "04-30")
    place(olga, :baptiste, :palm, "04-01", "04-30")
    expect set_opening(olga, "04-01") fails e and e.message.ends_with("of Joseph, Charles.")
    expect set_opening(olga, none) fails e and e.message.ends_with("of Joseph, Baptiste, Charles.")
  })
}

test "while the owner is asked to clear the day, the agreement takes no stays" {
  play(() => {
    _ = two_agreements()
    (ann, olga) = days_later(9)
    set_opening(olga, none)
    expect place(olga, :joseph, :palm, "04-01", "04-30") fails e
      and e.message.ends_with("is being asked to clear the opening day.")
    ann.send(Server.answers.decline_opening(seen(ann, 1)))
    place(olga, :joseph, :palm, "04-01", "04-30")
  })
}

test "one officer places a household as another moves the opening day, and just one succeeds" {
  play(() => {
    (olga, omar) = (two_agreements().1, officer("omar"))
    (household, offer) = (seen_household(olga, 3), seen(omar, 2))
    statuses = race_statuses([
      omar.new_call(Server.decisions.set_opening(offer, day("05-01"))),
      olga.new_call(Server.stays.place(household, 2, day("04-01"), day("04-30"))),
    ])

    expect statuses.sorted() == [200, 400]
    expect (agreed_nights(olga, 2)?.first, stays_of(olga, :charles).size)
      == if statuses[0] == 200 { (some(day("05-01")), 0) } else { (some(day("04-01")), 1) }
  })
}

// ## Days that have passed

fn warnings(tab: BrowserTab) -> List<Text> { tab.texts(css("dialog .past-nights")) }

test "a day whose months are over is refused, and the agreement is left as it was" {
  play(() => {
    palm_court_opening(none)
    (_, olga) = days_later(314)  // January 9, 2028.
    (before, since) = (olga.send(Server.offer_page.get(1)), checkpoint())
    tab = olga.open_tab("/offers/1")
    tab.click("Set the opening day")
    tab.type("First night", "2027-03-05")
    tab.click("Save the day")
    expect tab.is_visible(
      "The last night would be September 4, 2027, which is already over. Check the date."
    )
    wait(1m)
    expect olga.send(Server.offer_page.get(1)) == before and before.actions.has(:cancel)
    expect since.outgoing_calls("MAIL ann@example.com").is_empty()

    tab.type("First night", "2028-03-05")
    expect warnings(tab).is_empty()
    tab.click("Save the day")
    expect agreed_nights(olga, 1) == Nights { first: day("2028-03-05"), last: day("2028-09-04") }
  })
}

test "any other day before today is saved, after a warning with its first and last night" {
  play(() => {
    palm_court_opening(none)
    (_, olga) = days_later(200)  // September 17.
    expect set_opening(olga, "03-16") fails e and e.message.contains("September 15, 2027")
    tab = olga.open_tab("/offers/1")
    tab.click("Set the opening day")
    tab.type("First night", "2027-03-18")
    expect warnings(tab) == [
      "That day has passed. The lodging would run from Mar 18, 2027 to Sep 17, 2027, and the past nights will count as given.",
    ]
    tab.click("Save the day")
    expect agreed_nights(olga, 1) == Nights { first: day("03-18"), last: day("09-17") }
  })
}

test "a request has the same limit and warning, but one that's waiting can still be agreed to" {
  play(() => {
    palm_court_opening("09-01")
    (_, olga) = days_later(200)
    expect set_opening(olga, "03-16") fails e and e.message.contains("September 15, 2027")
    tab = olga.open_tab("/offers/1")
    tab.click("Ask to change the opening day")
    expect warnings(tab).is_empty()
    tab.type("First night", "2027-03-18")
    expect warnings(tab) is [warning] and warning.contains("Mar 18, 2027 to Sep 17, 2027")
    tab.click("Ask the owner")
    tab.close()

    (ann, later) = days_later(3)
    ann.send(Server.answers.agree_opening(seen(ann, 1)))
    expect agreed_nights(later, 1) == Nights { first: day("03-18"), last: day("09-17") }
  })
}

test "the warning goes by the date on the officer's device" {
  play(() => {
    palm_court_opening(none)
    days_later(200).1.open_tab("/", browser: "olga's").close()
    (zone, yesterday, today) =
      each(("UTC", "2027-09-16", "2027-09-17"), ("Pacific/Honolulu", "2027-09-15", "2027-09-16"))
    tab = open_blank_tab(browser: "olga's")
    tab.set_time_zone(zone)
    tab.visit("/offers/1")
    tab.click("Set the opening day")
    for past in [yesterday, "0001-01-01"] {
      tab.type("First night", past)
      expect warnings(tab).size == 1
    }

    for other in [today, "9999-12-31", ""] {
      tab.type("First night", other)
      expect warnings(tab).is_empty()
    }
  })
}
