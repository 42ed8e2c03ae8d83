import random
import test_tabs { css }
import server/scenarios
import ../share/terms { Address, Terms }
import ./account { joined }
import ./answers
import ./decisions
import ./main { play }
import ./offers
import ./samples { checked_offer, details, officer_with, palm_court, seen }

with scenarios, test_tabs

const sea_view = Terms { ..palm_court, property: "Sea View", repair: "Rewire it." }

test "an officer is told before paying for a second repair at one address" {
  play(() => {
    (ann, bo, olga) = (joined("ann"), joined("bo"), officer_with(30_000))
    olga.send(Server.decisions.accept(seen(olga, checked_offer(ann, olga, 12_000))))
    number = bo.send(Server.offers.make(details(terms: sea_view, address: "14, bay road.")))
    olga.send(Server.decisions.check_estimate(seen(olga, number), 12_000))
    tab = olga.open_tab("/")
    tab.click(each("Accept Sea View", "Counter Sea View"))
    expect tab.has_text(css("dialog"), "Palm Court")
    expect tab.has_text(css("dialog"), "Replace the roof over the east wing.")
  })
}

// The spellings in one list have the same letters and digits, and no two lists do.
const spellings: List<List<Address>> = [
  ["14 Bay Road", "14, bay road.", " 1-4 BAYROAD\u{a0}"],
  ["14 Bay Rd", "14 bay rd."],
  ["41 Bay Road"],
  ["2 Rue de l'Église", "2 RUE DE L’E\u{301}GLISE"],
  ["2 Rue de l'Àglise"],
]

test "every dialog that spends money names just the other deals and counters at its address" (
  seed: u32,
) {
  set_time_limit(3m)
  play(() => {
    (owners, olga) = ([joined("ann"), joined("bo")], officer_with(1_000_000))
    var rng = random.new(seed), promised = List<(Int, Text)>()
    for turn in 0..10 {
      (owner, building) = (copy owners[rng.below(2)], rng.below(spellings.size))
      address = copy spellings[building][rng.below(spellings[building].size)]
      terms = Terms { ..palm_court, property: "House {turn}", repair: "Mend roof {turn}." }
      number = owner.send(Server.offers.make(details(terms: terms, address: address)))
      olga.send(Server.decisions.check_estimate(seen(olga, number), 12_000))

      (tab, is_counter) = (olga.open_tab("/offers/{number}"), rng.below(2) == 0)
      tab.click(if is_counter { "Counter" } else { "Accept" })
      expect tab.texts(css("dialog li .written"))
        == promised.filter(it => it.0 == building).map(it => it.1)
      fate = rng.below(5)
      if fate > 0 { tab.click(css("dialog footer button:last-child")) }
      tab.close()

      version = seen(olga, number)
      match (fate, is_counter) {
        (0, _) => {}
        (1, true) => owner.send(Server.answers.decline(version))
        (1, false) => olga.send(Server.decisions.cancel(version, 100, "Sold."))
        else => promised.push((building, terms.repair))
      }
    }
  })
}
