import test_tabs { css }
import server/scenarios { wait }
import ../share/profile { Profile }
import ./account { joined }
import ./households
import ./main { play }
import ./samples { joseph, officer }

with scenarios, test_tabs

test "a household is found by any words of its name, whatever their case or accents" {
  play(() => {
    olga = officer("olga")
    for name in ["Zoé Joseph", "baptiste", "Joseph"] {
      _ = olga.send(Server.households.record(Profile { ..joseph, name }))
    }

    tab = olga.open_tab("/households")
    expect tab.texts(css("td a")) == ["baptiste", "Joseph", "Zoé Joseph"]
    tab.type("Find by name", "JOSEPH zoe")
    wait(1s)
    expect tab.texts(css("td a")) == ["Zoé Joseph"]
    tab.click("Zoé Joseph")
    expect tab.address() == "/households/1"
  })
}

test "an officer is told that there are no households yet, and an owner is turned away" {
  play(() => {
    expect officer("olga").open_tab("/households").is_visible("No household has been recorded yet.")
    expect joined("ann").open_tab("/households").is_visible("Only an officer can do that.")
  })
}
