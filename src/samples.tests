// Offers and people for the tests to share.
import calls { Edit, Seen }
import codec
import tasks
import test_tabs { css }
import time
import server/scenarios { Call, Reply, TestClient, checkpoint, wait }
import ../share/fund { Budget }
import ../share/profile { People, Profile }
import ../share/terms { Address, Beds, Contact, Cost, Details, Months, Name, Terms }
import ./account { joined, signed_in }
import ./people { invited }
import ./steps { Version }
import ./budget
import ./offers
import ./closing
import ./decisions
import ./household_history { HouseholdVersion }
import ./household_page
import ./households
import ./offer_page
import ./resizing
import ./stays

// $12,000 for 48 bed-months is $250 for each.
pub const palm_court = Terms {
  property: "Palm Court",
  kind: :guesthouse,
  area: "Marigot",
  repair: "Replace the roof over the east wing.",
  estimate: 12_000,
  beds: 8,
  months: 6,
}

pub fn details(terms: Terms = palm_court, address: Address = "14 Bay Road") -> Details {
  Details { terms, contact: Contact { address, phone: "555 0142" } }
}

pub fn officer(name: Str) -> TestClient { invited(name, :officer).0 }

// A new officer, who has set the budget.
pub fn officer_with(budget: Budget) -> TestClient {
  olga = officer("olga")
  _ = olga.send(Server.budget.set(Edit.of(0, budget)))
  olga
}

// The offer as it is now, for a decision.
pub fn seen(reader: TestClient, number: Int) -> Seen<Version> {
  Seen.of(Version { number, revision: reader.send(Server.offer_page.get(number)).listed.revision })
}

// Palm Court, at an estimate that lets it be accepted outright for that much.
pub fn estimated_at(estimate: Cost) -> Terms { Terms { ..palm_court, estimate } }

// Makes an offer and has it checked at `cost`, which is also its estimate unless there are `terms`.
// Each of an owner's offers has its own address, and their first has the usual one. Returns its
// number.
pub fn checked_offer(
  owner: TestClient,
  checker: TestClient,
  cost: Cost,
  terms: Terms? = none,
  address: Address? = none,
) -> Int {
  house = 14 + owner.send(Server.offers.mine()).size
  made = details(terms: terms else estimated_at(cost), address: address else "{house} Bay Road")
  number = owner.send(Server.offers.make(made))
  checker.send(Server.decisions.check_estimate(seen(owner, number), cost))
  number
}

// This and the next make an offer as `checked_offer` does, and have its checker decide on it.
pub fn accept_new_offer(owner: TestClient, checker: TestClient, cost: Cost, terms: Terms? = none) {
  number = checked_offer(owner, checker, cost, terms: terms)
  checker.send(Server.decisions.accept(seen(checker, number)))
}

pub fn counter_new_offer(
  owner: TestClient,
  checker: TestClient,
  cost: Cost,
  months: Months,
  terms: Terms? = none,
) {
  number = checked_offer(owner, checker, cost, terms: terms)
  checker.send(Server.decisions.counter(seen(checker, number), months))
}

// Lets time pass, and signs Ann and Olga in again.
pub fn days_later(days: Int) -> (TestClient, TestClient) {
  wait(24h * days)
  (signed_in("ann"), signed_in("olga"))
}

// Ann's Palm Court is accepted, and `set_opening` is called with `opens`.
pub fn palm_court_opening(opens: Str?) {
  (ann, olga) = (joined("ann"), officer_with(30_000))
  accept_new_offer(ann, olga, 12_000)
  set_opening(olga, opens)
}

// Sets or asks for an offer's opening day, which is written as for `day`. None clears it.
pub fn set_opening(sender: TestClient, opens: Str?, number: Int = 1) {
  sender.send(Server.decisions.set_opening(seen(sender, number), opens.map(day)))
}

// These come to $500, $250, $100 and $250 per bed per month, so they rank 3, 2, 4, 1.
pub fn four_offers(owner: TestClient, checker: TestClient) {
  offers: List<(Name, Beds, Months, Cost)> = [
    ("Garden Flat", 2, 3, 3_000),
    ("Hill House", 8, 6, 12_000),
    ("Sea View", 20, 10, 20_000),
    ("Old Mill", 2, 12, 6_000),
  ]

  for (property, beds, months, cost) in offers {
    terms = Terms { ..palm_court, property, beds, months, estimate: 500 }
    _ = checked_offer(owner, checker, cost, terms: terms)
  }
}

pub const joseph = Profile { name: "Joseph", size: 5, phone: "555 0177", note: "Needs insulin." }

// The offers and the households that `two_agreements` makes, in the order of their numbers.
pub type House = palm | hill
pub type Family = joseph | baptiste | charles

pub fn House.number(self) -> Int { Int(self) + 1 }
pub fn Family.number(self) -> Int { Int(self) + 1 }

// Palm Court is Ann's, with 8 beds from March 1 to August 31. Hill House is Bo's, with 5 from
// April 1 to December 31. Joseph has 5 people, Baptiste 3 and Charles 4. Returns Ann and Olga.
pub fn two_agreements() -> (TestClient, TestClient) {
  (ann, bo, olga) = (joined("ann"), joined("bo"), officer_with(50_000))
  hill_house = Terms { ..palm_court, property: "Hill House", area: "Roseau", beds: 5, months: 9 }
  _ = checked_offer(ann, olga, 12_000)
  _ = checked_offer(bo, olga, 12_000, terms: hill_house, address: "9 Hill Street")
  for (number, opens) in [(1, "03-01"), (2, "04-01")] {
    olga.send(Server.decisions.accept(seen(olga, number)))
    set_opening(olga, opens, number: number)
  }

  _ = olga.send(Server.households.record(joseph))
  _ = olga.send(Server.households.record(Profile { name: "Baptiste", size: 3, phone: none }))
  _ = olga.send(Server.households.record(Profile { name: "Charles", size: 4, phone: none }))
  (ann, olga)
}

// A day such as "03-01", which is in 2027 unless it has a year. A scene starts on March 1, 2027.
pub fn day(text: Str) -> time.Date {
  (time.Date.parse(text) else time.Date.parse("2027-{text}")) else panic("that's a date")
}

// The household as it is now, for a change.
pub fn seen_household(reader: TestClient, number: Int) -> Seen<HouseholdVersion> {
  entries = reader.send(Server.household_page.get(number)).history.size
  Seen.of(HouseholdVersion { number, entries })
}

pub fn place(sender: TestClient, who: Family, house: House, first: Str, last: Str) {
  version = seen_household(sender, who.number())
  sender.send(Server.stays.place(version, house.number(), day(first), day(last)))
}

// This and the next are for the household's earliest stay.
pub fn change_stay(sender: TestClient, who: Family, first: Str, last: Str) {
  stay = sender.send(Server.household_page.get(who.number())).stays[0]
  version = seen_household(sender, who.number())
  sender.send(Server.stays.change(version, stay.number, stay.id, day(first), day(last)))
}

pub fn remove_stay(sender: TestClient, who: Family) {
  stay = sender.send(Server.household_page.get(who.number())).stays[0]
  sender.send(Server.stays.remove(seen_household(sender, who.number()), stay.number, stay.id))
}

pub fn close(sender: TestClient, who: Family, last_night: Str) {
  sender.send(Server.closing.close(seen_household(sender, who.number()), day(last_night)))
}

pub fn resize(sender: TestClient, who: Family, size: People, first: Str) {
  sender.send(Server.resizing.resize(seen_household(sender, who.number()), size, day(first)))
}

// Each is like "Palm Court 2027-03-01 2027-04-30".
pub fn stays_of(reader: TestClient, who: Family) -> List<Text> {
  reader.send(Server.household_page.get(who.number())).stays
    .map(it => "{it.property} {it.nights.first} {it.nights.last}")
}

// How many entries each history gains from `act`, which is Joseph's and then each offer's, and how
// many mails Ann and Bo get.
pub fn told(reader: TestClient, act: fn()) -> (List<Int>, List<Int>) {
  wait(1m)
  (before, since) = (history_sizes(reader), checkpoint())
  act()
  wait(1m)
  after = history_sizes(reader)
  (
    List.filled_by(3, i => after[i] - before[i]),
    ["ann", "bo"].map(name => since.outgoing_calls("MAIL {name}@example.com").size),
  )
}

fn history_sizes(reader: TestClient) -> List<Int> {
  [reader.send(Server.household_page.get(1)).history.size]
    + [1, 2].map(number => reader.send(Server.offer_page.get(number)).history.size)
}

pub fn last_entry(reader: TestClient, address: Str) -> Text {
  tab = reader.open_tab(address)
  text = copy tab.texts(css(".timeline > li:last-child p"))[0]
  tab.close()
  text
}

// Sends the calls at the same moment, in each order in which the server might take them. Returns
// their replies, in the order of the calls.
pub fn race(racers: [Call]) -> List<Reply> {
  simulate(only: [], () => tasks.map(racers, call => call.send()))
}

pub fn race_statuses(racers: [Call]) -> List<Int> { race(racers).map(reply => reply.status()) }

// A PNG of one pixel.
pub fn picture() -> calls.Upload<12_000_000> {
  bytes = codec.from_base64(
    "iVBORw0KGgoAAAANSUhEUgAAAAEAAAABCAIAAACQd1PeAAAADElEQVR4nGNQqTgCAAIkAWEm0HwyAAAAAElFTkSuQmCC"
  ) else panic("that's base64")
  calls.Upload { client_file_name: "roof.png", client_content_type: "image/png", bytes }
}
