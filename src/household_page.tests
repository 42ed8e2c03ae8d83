import test_tabs { css }
import server/scenarios
import ./main { play }
import ./samples { officer }

with scenarios, test_tabs

test "an officer records a household on the page, and corrects it" {
  play(() => {
    tab = officer("olga").open_tab("/households")
    tab.click("Record a household")
    tab.type("Name", "Josef")
    tab.type("People", each("0", "31"))
    tab.click("Save the household")
    expect tab.is_visible("Enter from 1 to 30 people.")
    tab.type("People", "30")
    tab.click("Save the household")
    expect tab.texts(css("hgroup > *")) == ["Josef", "Household 1 · 30 people"]
    expect tab.texts(css(".facts dd")) == ["None", "None"]

    tab.click("Correct the details")
    tab.type("Name", "Joseph")
    tab.type("People", "1")
    tab.type("Phone (optional)", "555 0177")
    tab.type("Note (optional)", "Needs insulin.")
    tab.click("Save the household")
    expect tab.texts(css(".facts dd")) == ["555 0177", "Needs insulin."]
    expect tab.texts(css(".timeline p")) == [
      "olga recorded Josef, 30 people, no phone.",
      "olga corrected the details to Joseph, 1 person, 555 0177.",
    ]
  })
}
