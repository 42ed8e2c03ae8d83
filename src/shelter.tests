import test_tabs { css }
import server/scenarios { TestClient }
import ../share/profile { Profile }
import ./account { joined }
import ./main { play }
import ./samples { days_later, four_offers, officer_with, place, seen, set_opening, two_agreements }
import ./decisions
import ./answers
import ./households
import ./stays

with scenarios, test_tabs

// Accepts three of the four offers, and gives two of those an opening day. Today is March 1.
pub fn three_agreements() -> TestClient {
  (ann, olga) = (joined("ann"), officer_with(50_000))
  four_offers(ann, olga)
  olga.send(Server.decisions.counter(seen(olga, 1), 4))
  ann.send(Server.answers.agree(seen(ann, 1)))
  for number in [2, 3] { olga.send(Server.decisions.accept(seen(olga, number))) }
  set_opening(olga, "03-01")
  set_opening(olga, "04-15", number: 2)
  olga
}

test "the shelter screen adds up the agreements, with the months that were agreed" {
  play(() => {
    tab = three_agreements().open_tab("/shelter")
    expect tab.texts(css(".stats dd"))
      == ["2", "0", "2", "28", "256", "$35,000", "$136.72 per bed per month"]
    expect tab.texts(css(".nights"))
      == ["Mar 1, 2027 to Jun 30, 2027", "Apr 15, 2027 to Oct 14, 2027", "Awaiting repair"]
    expect tab.texts(css(".chart span"))[..2] == ["Apr", "May"]
    expect tab.texts(css(".chart strong"))
      == ["2", "10", "10", "8", "8", "8", "8", "0", "0", "0", "0", "0"]
    expect tab.attribute(css(".chart li:nth-child(4) i"), "style") == "height: 80%;"
  })
}

test "with no agreements, the shelter screen says so" {
  play(() => {
    tab = officer_with(1).open_tab("/shelter")
    expect tab.is_visible("No offer has been accepted yet.")
    expect tab.texts(css(".stats dd")) == ["0", "0", "0", "0", "0", "$0"]
  })
}

test "the agreements download as a spreadsheet" {
  play(() => {
    tab = three_agreements().open_tab("/shelter")
    tab.click("Download agreements")
    lines = tab.downloads()[0].text().replace("\"", "").lines().map(line => Text(line))
    expect lines.size == 4

    // The ' keeps a spreadsheet from taking the phone number for a quantity.
    expect lines[1]
      == "1,Garden Flat,Marigot,14 Bay Road,ann,'555 0142,2,4,3000.00,375.00,2027-03-01,2027-06-30"
    expect lines[3].ends_with(",20,10,20000.00,100.00,,")
  })
}

test "the beds that are taken and free tonight are shown, in all and for each agreement" {
  play(() => {
    (_, olga) = two_agreements()
    place(olga, :joseph, :palm, "03-01", "04-30")
    place(olga, :baptiste, :palm, "03-01", "08-31")
    place(olga, :charles, :hill, "05-01", "09-01")
    (days, totals, rows) = each<(Int, List<Text>, List<Text>)>(
      (0, ["8", "8", "0", "5"], ["8 taken, 0 free", "Not open yet"]),
      (31, ["13", "8", "5", "0"], ["8 taken, 0 free", "0 taken, 5 free"]),
      (61, ["13", "7", "6", "0"], ["3 taken, 5 free", "4 taken, 1 free"]),
      (184, ["5", "4", "1", "0"], ["Over", "4 taken, 1 free"]),
    )

    tab = days_later(days).1.open_tab("/shelter")
    expect tab.texts(css(".stats dt"))[..4]
      == ["Beds open tonight", "Taken tonight", "Free tonight", "Beds awaiting repair"]
    expect tab.texts(css(".stats dd"))[..4] == totals and tab.texts(css(".tonight")) == rows
  })
}

test "the stays download as a spreadsheet, in which no name is a formula" {
  play(() => {
    (_, olga) = two_agreements()
    _ = olga.send(Server.households.record(Profile { name: "=1+1", size: 1, phone: none }))
    olga.send(
      Server.stays.place(
        samples.seen_household(olga, 4),
        1,
        samples.day("06-01"),
        samples.day("06-02"),
      )
    )
    place(olga, :joseph, :hill, "05-01", "12-31")
    place(olga, :joseph, :palm, "03-01", "04-30")
    tab = olga.open_tab("/shelter")
    tab.click("Download stays")
    expect tab.downloads()[0].text().replace("\"", "").replace("\u{feff}", "").lines() == [
      "Household,People,Phone,Property,Address,First night,Last night",
      "Joseph,5,'555 0177,Palm Court,14 Bay Road,2027-03-01,2027-04-30",
      "Joseph,5,'555 0177,Hill House,9 Hill Street,2027-05-01,2027-12-31",
      "'=1+1,1,,Palm Court,14 Bay Road,2027-06-01,2027-06-02",
    ]
  })
}
