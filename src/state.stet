// What the server saves, and the list of the rules that each change has to pass. Rows are held in
// memory, and each change is synced to a log on disk before the reply is sent.
import time
import server/backend_uploads { SavedFile }
import server/private_rows { Private }
import server/saved_state
import server/store
import ../share/events { Happening, Note }
import ../share/fund { Budget, Fund }
import ../share/stage { Stage }
import ../share/terms { Contact, Paid, Terms }
import ./bed_rules
import ./common_rules { Author }
import ./evidence_rules
import ./household { Household, HouseholdEvent, Particulars }
import ./household_rules
import ./limit_rules
import ./lodging { Stay }
import ./money_rules
import ./offer { Offer }
import ./offer_rules
import ./ownership_rules
import ./record_rules
import ./roles { Role }
import ./size_rules
import ./stay_rules

// A form shows the message that follows each `where`.
pub type UserName = Text
  where not it.is_blank() and it.char_count() <= 100, "Enter a name of up to 100 characters."

// The last three are keyed by the offer's number, so a walk of one gives the oldest first.
pub data OfferIndexes {
  owner: store.Index<Text>,
  unchecked: store.Index<Int>,
  ranked: store.Index<Int>,
  promised: store.Index<Int>,
}

pub OfferIndexes is store.Indexes<Int, Offer> {
  fn add_keys(edit self, number: Int, offer: Offer) {
    @owner.add(offer.owner_id)
    if offer.stage is :submitted { @unchecked.add(number) }
    if offer.stage is :checked(_) | :countered(_, _) { @ranked.add(number) }
    if offer.stage is :countered(_, _) | :accepted(_) { @promised.add(number) }
  }
}

pub data StayIndexes { household: store.Index<Int> }

pub StayIndexes is store.Indexes<(Int, Text), Stay> {
  fn add_keys(edit self, _key: (Int, Text), stay: Stay) { @household.add(stay.household) }
}

// Something that happened to an offer. `terms`, `stage` and `paid` are as it left them.
pub data Event {
  at: Moment,
  author_id: Text,
  what: Happening,
  note: Note,
  terms: Terms,
  stage: Stage,
  paid: Paid = 0,
}

pub data BudgetChange { at: Moment, author_id: Text, budget: Budget }

// How many changes an owner made on the last day that they made any. The days are UTC's.
pub data Tally { day: time.Date, changes: Int }

pub type State {
  // By user id. Show these to others, and not email addresses.
  pub names: store.Table<Text, UserName> = store.Table(),

  // By user id, the id of whoever last invited them. Early releases didn't record this.
  pub inviters: store.Table<Text, Text> = store.Table(),

  // By number. Offers are numbered from 1 in the order that they're made.
  pub offers: store.Table<Int, Offer, store.InMemory, OfferIndexes> = store.Table(),
  pub contacts: store.Table<Int, Private<Contact>> = store.Table(),  // by offer

  // By offer, and then in order from 0.
  pub history: store.Table<(Int, Int), Private<Event>> = store.Table(),
  pub photos: store.Table<(Int, Text), Private<SavedFile>> = store.Table(),  // by offer and id

  // The keys in `history` of the owners' notes that no officer has dealt with, and when each came.
  pub unread: store.Table<(Int, Int), Moment> = store.Table(),
  pub fund: Fund = Fund {},
  pub budget_changes: store.Table<Int, BudgetChange> = store.Table(),  // in order from 0
  pub tallies: store.Table<Text, Tally> = store.Table(),               // by user id

  // By number. Households are numbered from 1 in the order that they're recorded.
  pub households: store.Table<Int, Household> = store.Table(),
  pub particulars: store.Table<Int, Private<Particulars>> = store.Table(),  // by household

  // By household, and then in order from 0.
  pub household_history: store.Table<(Int, Int), Private<HouseholdEvent>> = store.Table(),

  // By offer and id.
  pub stays: store.Table<(Int, Text), Stay, store.InMemory, StayIndexes> = store.Table(),
}

pub State is store.Tables

pub fn State.stays_at(self, offer_number: Int) -> List<Stay> {
  // The rules count the beds by this, so they'd all pass if it lost a stay.
  claim every stay_key: (Int, Text) {
    if stay_key.0 == offer_number and @stays.row(stay_key) is some(stay) { result.has(stay) }
  }

  claim result.size == @stays.count_under(offer_number)
  claim every stay in result {
    any stay_key: (Int, Text) { stay_key.0 == offer_number and @stays.row(stay_key) == stay }
  }

  @stays.all().under(offer_number).values()
}

// Each has its key in `stays`.
pub fn State.stays_of(self, household_number: Int) -> List<((Int, Text), Stay)> {
  claim every (stay_key, stay) in result {
    @stays.row(stay_key) == stay and stay.household == household_number
  }

  claim every stay_key: (Int, Text) {
    if @stays.row(stay_key) is some(stay) and stay.household == household_number {
      result.has((stay_key, stay))
    }
  }

  @stays.all_with_key(it => it.household, household_number).to_list()
}

pub const database = saved_state.Database<State>.new()

pub State is saved_state.Stored {
  keeps_members = true
  keeps_jobs = true
  keeps_files = true
  staff_role = Role.officer.rank()  // The lowest rank for an export that takes `Staff`.

  // This runs after every change, whichever mutation, job or sign-up made it. If a rule is broken,
  // nothing is saved. `stet prove` shows that no change breaks one that has a `proved require`.
  fn rules(before: State, after: State, edit tx: saved_state.Tx) {
    State {
      names,
      inviters: _,
      offers: _,
      contacts: _,
      history: _,
      photos: _,
      unread: _,
      fund: _,
      budget_changes: _,
      tallies: _,
      households: _,
      particulars: _,
      household_history: _,
      stays: _,
    } = after

    author = Author { id: tx.user_id, is_officer: tx.role >= Role.officer.rank() }

    only_own_name = names.all_changes(before.names, (member_id, _, _) => member_id == tx.user_id)
    tx.guard_rule("only an officer can set someone else's name", only_own_name or author.is_officer)

    // The proofs of the rules below are left to each change only if their caller has a
    // `proved require` of its own. So keep one here, and one in `invariants`.
    kept_budget = tx.keeps_rule(
      "only an officer sets the budget",
      author.is_officer or after.fund.budget == before.fund.budget,
    )
    proved require kept_budget

    ownership_rules.guard(before, after, edit tx, author)
    offer_rules.guard(before, after, edit tx, author)
    evidence_rules.guard(before, after, edit tx, author)
    record_rules.guard(before, after, edit tx, author)
    limit_rules.guard(before, after, edit tx)
    household_rules.guard(before, after, edit tx, author)
    stay_rules.guard(before, after, edit tx, author)
    size_rules.guard(before, after, edit tx)
    bed_rules.guard(before, after, edit tx)
  }

  // These are proved too, and a release tests them on the rows that it starts with.
  fn invariants(before: State, after: State, edit checks: saved_state.Checks) {
    money_rules.guard_totals(before, after, edit checks)

    fund = after.fund
    kept_within_budget = checks.keeps_rule(
      "accepted, held and paid money never together exceed the budget",
      fund == before.fund or fund.accepted + fund.held + fund.paid <= fund.budget,
    )
    proved require kept_within_budget

    ownership_rules.guard_numbering(before, after, edit checks)
  }
}
