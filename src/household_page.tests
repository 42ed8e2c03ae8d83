import test_tabs { css }
import server/scenarios { wait }
import ./main { play }
import ./samples {
  change_stay, days_later, officer, place, remove_stay, stays_of, told, two_agreements,
}

with scenarios, test_tabs

test "an officer records a household on the page, and corrects it" {
  play(() => {
    tab = officer("olga").open_tab("/households")
    tab.click("Record a household")
    tab.type("Name", "Josef")
    tab.type("People", each("0", "31"))
    tab.click("Save the household")
    expect tab.is_visible("Enter from 1 to 30 people.")
    tab.type("People", "30")
    tab.click("Save the household")
    expect tab.texts(css("hgroup > *")) == ["Josef", "Household 1 · 30 people"]
    expect tab.texts(css(".facts dd")) == ["None", "None"]

    tab.click("Correct the details")
    tab.type("Name", "Joseph")
    tab.type("People", "1")
    tab.type("Phone (optional)", "555 0177")
    tab.type("Note (optional)", "Needs insulin.")
    tab.click("Save the household")
    expect tab.texts(css(".facts dd")) == ["555 0177", "Needs insulin."]
    expect tab.texts(css(".timeline p")) == [
      "olga recorded Josef, 30 people, no phone.",
      "olga corrected the details to Joseph, 1 person, 555 0177.",
    ]
  })
}

test "an officer changes and removes a stay, and the history says who did and when" {
  play(() => {
    (_, olga) = two_agreements()
    place(olga, :joseph, :palm, "03-01", "04-30")
    tab = olga.open_tab("/households/1")
    tab.click("Change the stay from Mar 1, 2027")
    tab.type("Last night", "2027-05-15")
    tab.click("Save the stay")
    expect tab.texts(css(".stays .nights")) == ["Mar 1, 2027 to May 15, 2027"]
    tab.click("Remove the stay from Mar 1, 2027")
    tab.click("Remove the stay")
    expect tab.is_visible("This household has no stays.")
    expect tab.count(css("dialog")) == 0
    expect tab.texts(css(".timeline p"))[1..] == [
      "olga added a stay at Palm Court, Mar 1, 2027 to Apr 30, 2027.",
      "olga changed the stay at Palm Court, which was Mar 1, 2027 to Apr 30, 2027 and is now Mar 1, 2027 to May 15, 2027.",
      "olga removed the stay at Palm Court, Mar 1, 2027 to May 15, 2027.",
    ]
    expect tab.texts(css(".timeline small")).all(at => at.starts_with("Mar 1, 2027"))
  })
}

test "saving a stay with the nights that it has records nothing, and mails nobody" {
  play(() => {
    (_, olga) = two_agreements()
    place(olga, :joseph, :palm, "03-01", "04-30")
    tab = olga.open_tab("/households/1")
    tab.click("Change the stay from Mar 1, 2027")
    expect told(olga, () => tab.click("Save the stay")) == ([0, 0, 0], [0, 0])
    expect tab.count(css("dialog")) == 0
  })
}

test "a colleague's change under an open dialog stops the next press, and a removal ends it" {
  play(() => {
    (olga, omar) = (two_agreements().1, officer("omar"))
    place(olga, :joseph, :palm, "03-01", "04-30")
    tab = olga.open_tab("/households/1")
    tab.click("Change the stay from Mar 1, 2027")
    tab.type("Last night", "2027-05-15")
    change_stay(omar, :joseph, "03-01", "03-31")
    wait(10s)
    tab.click("Save the stay")
    expect stays_of(olga, :joseph) == ["Palm Court 2027-03-01 2027-03-31"]
    expect tab.has_text(css("dialog"), "It now runs from Mar 1, 2027 to Mar 31, 2027.")

    remove_stay(omar, :joseph)
    wait(10s)
    expect tab.texts(css("dialog h2")) == ["This stay has been removed"]
  })
}

test "a stay at a final agreement has no buttons" {
  play(() => {
    place(two_agreements().1, :joseph, :palm, "03-01", "04-30")
    tab = days_later(185).1.open_tab("/households/1")
    expect tab.texts(css(".stays td .badge")) == ["Final"]
      and tab.count(css(".stays td button")) == 0
  })
}
