import random
import test_tabs { css }
import server/scenarios { wait }
import ../share/terms { Address, Terms }
import ./account { joined }
import ./answers
import ./budget
import ./decisions
import ./main { play }
import ./samples { accept_new_offer, checked_offer, officer, officer_with, palm_court, race, seen }

with scenarios, test_tabs

const sea_view = Terms { ..palm_court, property: "Sea View", repair: "Rewire it." }

test "an officer is told before paying for a second repair at one address" {
  play(() => {
    (ann, bo, olga) = (joined("ann"), joined("bo"), officer_with(30_000))
    accept_new_offer(ann, olga, 12_000)
    _ = checked_offer(bo, olga, 12_000, terms: sea_view, address: "14, bay road.")
    tab = olga.open_tab("/")
    tab.click(each("Accept Sea View", "Counter Sea View"))
    expect tab.has_text(css("dialog"), "Palm Court")
    expect tab.has_text(css("dialog"), "Replace the roof over the east wing.")
    tab.click(css("dialog footer button:last-child"))
    expect olga.send(Server.budget.current()).remaining() == 6_000

    home = bo.open_tab("/")
    home.click("Sea View")
    expect not home.received_text().contains("Palm Court")
    expect bo.send(Server.outlook.of_offer(2, 6)) fails e and e.kind is :forbidden
  })
}

test "another spelling, or a canceled repair, brings no warning" {
  play(() => {
    (ann, bo, olga) = (joined("ann"), joined("bo"), officer_with(30_000))
    accept_new_offer(ann, olga, 12_000)
    is_canceled = each(true, false)
    if is_canceled {
      olga.send(Server.decisions.cancel(seen(olga, 1), 5_000, "Sold."))
    }

    address: Address = if is_canceled { "14 Bay Road" } else { "14 Bay Rd" }
    _ = checked_offer(bo, olga, 12_000, terms: sea_view, address: address)
    tab = olga.open_tab("/")
    tab.click(each("Accept Sea View", "Counter Sea View"))
    expect tab.has_text(css("dialog"), "This leaves") and tab.count(css(".same-address")) == 0
  })
}

test "two officers promise repairs at one address at once, and the second is stopped" {
  play(() => {
    (ann, bo, officers) = (joined("ann"), joined("bo"), [officer_with(30_000), officer("omar")])
    versions = [ann, bo].map(owner => seen(owner, checked_offer(owner, officers[0], 12_000)))
    calls = [
      Server.decisions.accept(versions[0]),
      each(Server.decisions.accept(versions[1]), Server.decisions.counter(versions[1], 9)),
    ]
    replies = race([officers[0].new_call(calls[0]), officers[1].new_call(calls[1])])
    expect replies.count(reply => reply.status() == 200) == 1
    expect replies.count(reply => reply.contains("Another offer at this address")) == 1
    expect officers[0].send(Server.budget.current()).remaining() == 18_000
  })
}

test "an officer whose press crosses a colleague's is shown the other repair, and may go ahead" {
  play(() => {
    (ann, bo, olga, omar) = (joined("ann"), joined("bo"), officer_with(30_000), officer("omar"))
    version = seen(omar, checked_offer(ann, olga, 12_000))
    _ = checked_offer(bo, olga, 12_000, terms: sea_view)
    tab = olga.open_tab("/")
    tab.click(each("Accept Sea View", "Counter Sea View"))
    tab.set_network(:late_request(2s))
    tab.click(css("dialog footer button:last-child"))
    omar.send(Server.decisions.accept(version))
    wait(10s)
    expect tab.has_text(css(".same-address"), "Palm Court (offer 1) Accepted")
    expect omar.send(Server.budget.current()).remaining() == 18_000
    tab.set_network(:ok)
    tab.click(css("dialog footer button:last-child"))
    expect omar.send(Server.budget.current()).remaining() == 6_000
  })
}

// The spellings in one list have the same letters and digits, and no two lists do.
const spellings: List<List<Address>> = [
  ["14 Bay Road", "14, bay road.", " 1-4 BAYROAD\u{a0}"],
  ["14 Bay Rd", "14 bay rd."],
  ["41 Bay Road"],
  ["2 Rue de l'Église", "2 RUE DE L’E\u{301}GLISE"],
  ["2 Rue de l'Àglise"],
]

test "every dialog that spends money names just the other deals and counters at its address" (
  seed: u32,
) {
  set_time_limit(3m)
  play(() => {
    (owners, olga) = ([joined("ann"), joined("bo")], officer_with(1_000_000))
    var rng = random.new(seed), promised = List<(Int, Text)>()
    for turn in 0..10 {
      (owner, building) = (copy owners[rng.below(2)], rng.below(spellings.size))
      address = copy spellings[building][rng.below(spellings[building].size)]
      terms = Terms { ..palm_court, property: "House {turn}", repair: "Mend roof {turn}." }
      number = checked_offer(owner, olga, 12_000, terms: terms, address: address)

      (tab, is_counter) = (olga.open_tab("/offers/{number}"), rng.below(2) == 0)
      tab.click(if is_counter { "Counter" } else { "Accept" })
      expect tab.texts(css("dialog li .written"))
        == promised.filter(it => it.0 == building).map(it => it.1)
      fate = rng.below(5)
      if fate > 0 { tab.click(css("dialog footer button:last-child")) }
      tab.close()

      version = seen(olga, number)
      match (fate, is_counter) {
        (0, _) => {}
        (1, true) => owner.send(Server.answers.decline(version))
        (1, false) => olga.send(Server.decisions.cancel(version, 100, "Sold."))
        else => promised.push((building, terms.repair))
      }
    }
  })
}
