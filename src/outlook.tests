import test_tabs { css }
import server/scenarios
import ../share/terms { Terms }
import ./account { joined }
import ./decisions
import ./main { play }
import ./offers
import ./samples { checked_offer, details, officer_with, palm_court, seen }

with scenarios, test_tabs

const sea_view = Terms { ..palm_court, property: "Sea View", repair: "Rewire it." }

test "an officer is told before paying for a second repair at one address" {
  play(() => {
    (ann, bo, olga) = (joined("ann"), joined("bo"), officer_with(30_000))
    olga.send(Server.decisions.accept(seen(olga, checked_offer(ann, olga, 12_000))))
    number = bo.send(Server.offers.make(details(terms: sea_view, address: "14, bay road.")))
    olga.send(Server.decisions.check_estimate(seen(olga, number), 12_000))
    tab = olga.open_tab("/")
    tab.click(each("Accept Sea View", "Counter Sea View"))
    expect tab.has_text(css("dialog"), "Palm Court")
    expect tab.has_text(css("dialog"), "Replace the roof over the east wing.")
  })
}
