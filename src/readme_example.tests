// Follows the example in README.md, press by press. If this has to change, so does that.
import test_tabs { BrowserTab, css, open_tab }
import server/scenarios
import ./account { join_by_form, sign_in_by_form }
import ./main { play }

with scenarios, test_tabs

fn make_offer(tab: BrowserTab, property: Str, address: Str, estimate: Str, beds: Str, months: Str) {
  tab.click("New offer")
  tab.type("Property name", property)
  tab.type("Kind", "Guesthouse")
  tab.type("Town or district", "Marigot")
  tab.type("Street address", address)
  tab.type("Phone", "555 0142")
  tab.type("What needs repairing", "The roof")
  tab.type("Your estimate in dollars", estimate)
  tab.type("Beds", beds)
  tab.type("Months", months)
  tab.click("Send the offer")
}

test "the README's example goes from an empty server to a placed household" {
  play(() => {
    office = open_tab("/")
    sign_in_by_form(office, "admin", "a-password")
    office.click("Budget")
    office.type("Total budget in dollars", "25000")
    office.click("Save the budget")

    home = open_tab("/", browser: "private")
    join_by_form(home, "Ann")
    make_offer(home, "Garden Flat", "2 Hill Street", "3000", "2", "3")
    make_offer(home, "Palm Court", "14 Bay Road", "12000", "8", "6")
    make_offer(home, "Sea View", "7 Shore Lane", "20000", "20", "10")

    for checked, property in ["Garden Flat", "Palm Court", "Sea View"] {
      office.click("Board")
      office.click("To check ({3 - checked})")
      office.click("Review {property}")
      office.click("Check the estimate")
      office.click("Save the check")
    }

    office.click("Board")
    expect office.texts(css(".ranking :is(.property, .rate, .mark > *)")) == [
      "Sea View", "$100.00", "Fits", "Leaves $5,000",
      "Palm Court", "$250.00", "Doesn't fit", "$7,000 short",
      "Garden Flat", "$500.00", "Fits", "Leaves $2,000",
    ]

    office.click("Accept Sea View")
    office.click("Accept for $20,000")
    expect office.texts(css(".stats dd"))[..4] == ["$25,000", "$20,000", "$0", "$5,000"]

    office.click("Shelter")
    office.click("Sea View")
    office.click("Set the opening day")
    office.type("First night", "2027-03-01")
    office.click("Save the day")

    office.click("Households")
    office.click("Record a household")
    office.type("Name", "Joseph")
    office.type("People", "5")
    office.click("Save the household")
    office.click("Choose Sea View")
    office.click("Save the stay")
    expect office.texts(css(".stays .nights")) == ["Mar 1, 2027 to Dec 31, 2027"]

    office.click("Shelter")
    expect office.texts(css(".stats dd"))[..3] == ["20", "5", "15"]
    home.click("My offers")
    home.click("Sea View")
    expect home.texts(css(".stays tbody td"))
      == ["Joseph", "5 people", "Mar 1, 2027 to Dec 31, 2027"]
  })
}
