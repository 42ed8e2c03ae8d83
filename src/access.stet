// Who may see and do what. Queries and mutations get their rows from these functions, and don't
// test the user themselves.
import calls
import fields
import server/backend { Tx, User }
import server/backend_uploads { SavedFile }
import server/private_rows { Private }
import ../share/nights { Nights }
import ../share/profile { People, Profile }
import ../share/ranking { Bid, Mark, Ranked, rank }
import ../share/stage { Action, Party }
import ../share/terms { Contact }
import ./household { Household, HouseholdEvent }
import ./lodging { Stay }
import ./offer { Offer }
import ./ranking_rules { has_every_checked_offer, is_saved, is_the_ranking }
import ./roles { Role }
import ./state { Event, State }

// Who is asking. Only this module can make one, so an export can't ask as someone else.
pub check Caller { id: Text, is_officer: Bool }

pub fn reader(user: User) -> Caller {
  claim result.id == user.id and result.is_officer == (user.role >= Role.officer.rank())

  Caller { id: user.id, is_officer: user.role >= Role.officer.rank() }
}

pub fn writer(tx: Tx) -> Caller {
  claim result.id == tx.user_id and result.is_officer == (tx.role >= Role.officer.rank())

  Caller { id: tx.user_id, is_officer: tx.role >= Role.officer.rank() }
}

// Which side of this offer the caller is on, if any. An officer is only the owner of their own.
pub fn Caller.party(self, offer: Offer) -> Party? {
  claim (result == :owner) == (@id == offer.owner_id)
  claim (result == :office) == (@is_officer and @id != offer.owner_id)

  if @id == offer.owner_id { :owner } else if @is_officer { :office } else { none }
}

// An officer sees every rival's price, so they can't bid too.
pub fn Caller.check_may_offer(self) {
  if @is_officer {
    fail calls.forbidden("Officers decide on offers, so they can't make one.")
  }
}

// The caller's own offers with their numbers, oldest first.
pub fn Caller.own_offers(self, db: State) -> List<(Int, Offer)> {
  claim every (_, offer) in result { offer.owner_id == @id }

  db.offers.all_with_key(it => it.owner, @id).to_list()
}

// Another owner gets the same answer as for an offer that doesn't exist.
pub fn Caller.offer(self, db: State, number: Int) -> Offer {
  claim if succeeds { @is_officer or result.owner_id == @id }

  if db.offers.get(number) is some(offer) and @party(offer) is not none { return offer }
  fail calls.not_found("We can't find that offer.")
}

// For a phone number or a photo, which its owner may change whatever their role.
pub fn Caller.own_offer(self, db: State, number: Int) -> Offer {
  offer = @offer(db, number)
  if @party(offer) != :owner { fail calls.forbidden(owners_only) }
  offer
}

pub fn Caller.offer_to_act_on(self, db: State, number: Int, action: Action) -> Offer {
  offer = @offer(db, number)
  if @refusal(offer, action) is some(why) { fail calls.forbidden(why) }
  offer
}

pub fn Caller.offer_to_place_at(self, db: State, number: Int) -> Offer {
  offer = @offer(db, number)
  if @party(offer) != :office {
    fail calls.forbidden(
      "{offer.terms.property} is your own, so another officer has to change its stays."
    )
  }

  offer
}

const owners_only = "Only the offer's owner can do that."

// Why this action isn't the caller's to take, or none if it is.
fn Caller.refusal(self, offer: Offer, action: Action) -> Text? {
  match (action.party, @party(offer)) {
    (:owner, some(:owner)) if action is :revise and @is_officer =>
      "Officers see every offer's price, so they can't change their own terms or address."
    (:owner, some(:owner)) | (:office, some(:office)) => none
    (:owner, _) => owners_only
    (:office, _) => "This is your own offer, so another officer has to do that."
  }
}

// The page offers these, so it shows only what `offer_to_act_on` and the offer would allow.
pub fn Caller.actions(self, offer: Offer, now: Moment) -> List<Action> {
  Action.all.filter(
    action => @refusal(offer, action) is none and offer.obstacle(action, now) is none
  )
}

// A private row belongs to the owner of the offer that it's about. A household's is the office's.
pub fn Caller.open<T: Copy + Owned>(self, stored: Private<T>) -> T {
  claim if succeeds { @is_officer or stored.owner == @id }

  if not @is_officer and stored.owner != @id { fail calls.not_found() }
  stored.read(private_rows.read_as(stored.owner)) else panic("that's its owner's reader")
}

pub fn Caller.contact(self, db: State, number: Int) -> Contact {
  @open(db.contacts.get(number) else fail calls.not_found())
}

pub fn Caller.event(self, db: State, number: Int, position: Int) -> Event {
  @open(db.history.get((number, position)) else fail calls.not_found())
}

pub fn Caller.events(self, db: State, number: Int) -> List<Event> {
  db.history.all().under(number).values().map(stored => @open(stored))
}

// Whoever may see an offer may see the rest of its owner's.
pub fn Caller.same_owners_offers(self, db: State, number: Int) -> List<(Int, Offer)> {
  claim if succeeds {
    @is_officer or every (_, offer) in result { offer.owner_id == @id }
  }

  owner_id = @offer(db, number).owner_id
  db.offers.all_with_key(it => it.owner, owner_id).to_list().filter(row => row.0 != number)
}

pub fn Caller.photo_ids(self, db: State, number: Int) -> List<Text> {
  _ = @offer(db, number)
  db.photos.all().under(number).keys().map(key => key.1)
}

pub fn Caller.photo(self, db: State, number: Int, id: Str) -> SavedFile {
  @open(db.photos.get((number, id)) else fail calls.not_found())
}

// A stay as an offer's page lists it. Only an officer is sent the household's number.
pub data Lodger { name: Text, people: People, nights: Nights, household: Int? }

pub Lodger is fields.Fields

// This and the offer's history are all that an owner learns of any household. Gives the earliest
// first.
pub fn Caller.lodgers(self, db: State, number: Int) -> List<Lodger> {
  claim if succeeds and not @is_officer {
    db.offers.row(number)?.owner_id == @id
      and every lodger in result { is_lodger_at(db, number, lodger) }
  }

  _ = @offer(db, number)
  lodgers = db.stays_at(number).map(stay => Lodger {
    name: db.households.get(stay.household)?.name else panic("no household is deleted"),
    people: stay.people,
    nights: stay.nights,
    household: if @is_officer { stay.household } else { none },
  })

  lodgers.sorted_by(lodger => lodger.nights.first)
}

// Whether it's just the name, size and nights of one of that offer's stays.
pub spec fn is_lodger_at(db: State, number: Int, lodger: Lodger) -> Bool {
  lodger.household is none and any stay_key: (Int, Text) {
    stay_key.0 == number
      and db.stays.row(stay_key) is some(stay)
      and db.households.row(stay.household)?.name == lodger.name
      and stay.people == lodger.people
      and stay.nights == lodger.nights
  }
}

pub data Standing { place: Int, mark: Mark }

// This is all that an owner learns from the other offers and the budget.
pub fn Caller.standing(self, db: State, number: Int) -> Standing? {
  claim if succeeds {
    (result is not none) == (db.offers.row(number)?.stage is some(:checked(_) | :countered(_, _)))
  }

  // An owner is told the place and the mark that the officers see.
  claim if succeeds and result is some(found) {
    ranking(db).get(found.place - 1) is some(row)
      and row.bid.number == number
      and row.mark == found.mark
  }

  if @offer(db, number).bid(number) is none { return none }
  for index, row in ranking(db) {
    if row.bid.number == number { return Standing { place: index + 1, mark: row.mark } }
  }

  panic("every bid is ranked")
}

// ## What only officers see

pub check Office {}

pub fn Caller.office(self) -> Office? {
  claim (result is not none) == @is_officer

  if @is_officer { Office {} } else { none }
}

pub fn Caller.as_office(self) -> Office {
  claim succeeds == @is_officer

  @office() else fail calls.forbidden("Only an officer can do that.")
}

pub fn Office.all_offers(self, db: State) -> List<(Int, Offer)> { db.offers.all().to_list() }

pub fn Office.unchecked(self, db: State) -> List<(Int, Offer)> {
  db.offers.all_by(it => it.unchecked).to_list()
}

// The numbers of the offers that are accepted or countered.
pub fn Office.promised(self, db: State) -> List<Int> { db.offers.all_by(it => it.promised).keys() }

// The numbers of that owner's offers.
pub fn Office.offers_of(self, db: State, owner_id: Str) -> List<Int> {
  db.offers.all_with_key(it => it.owner, owner_id).keys()
}

// Each is an offer's number, and a position in its history.
pub fn Office.unread(self, db: State) -> List<(Int, Int)> { db.unread.all().keys() }

// Each has its number, and they're in the order that they were recorded.
pub fn Office.all_households(self, db: State) -> List<(Int, Household)> {
  db.households.all().to_list()
}

pub fn Office.household(self, db: State, number: Int) -> Household {
  db.households.get(number) else fail calls.not_found("We can't find that household.")
}

pub fn Caller.profile(self, db: State, number: Int) -> Profile {
  household = @as_office().household(db, number)
  particulars = @open(db.particulars.get(number) else fail calls.not_found())
  Profile {
    name: household.name,
    size: household.size,
    phone: particulars.phone,
    note: particulars.note,
  }
}

pub fn Office.all_stays(self, db: State) -> List<((Int, Text), Stay)> { db.stays.all().to_list() }

pub fn Office.stays_of(self, db: State, household_number: Int) -> List<((Int, Text), Stay)> {
  db.stays_of(household_number)
}

pub fn Caller.household_events(self, db: State, number: Int) -> List<HouseholdEvent> {
  _ = @as_office()
  db.household_history.all().under(number).values().map(stored => @open(stored))
}

pub fn Office.ranking(self, db: State) -> List<Ranked> { ranking(db) }

fn ranking(db: State) -> List<Ranked> {
  claim is_the_ranking(result, db)

  rank(bids(db), db.fund.remaining())
}

fn bids(db: State) -> List<Bid> {
  claim has_every_checked_offer(result, db)
  claim every bid in result { is_saved(bid, db) }
  claim result.all_distinct(bid => bid.number)

  // A proof can't tell that a walk of an index has each offer once, but a Map does.
  offers = db.offers.all_by(it => it.ranked).to_map()
  offers.map((number, offer) => offer.bid(number) else panic("only checked offers are indexed"))
}
