// What the server saves, and the rules that it follows. Rows are held in memory, and each change is
// synced to a log on disk before the reply is sent.
import time
import server/backend_uploads { SavedFile }
import server/private_rows { Private }
import server/saved_state
import server/store
import ../share/events { Happening, Note, SizedChange }
import ../share/fund { Budget, Fund }
import ../share/profile { People }
import ../share/stage { Stage }
import ../share/terms { Contact, Paid, Terms }
import ./common_rules { Author, added_entry, inside }
import ./evidence_rules
import ./household { Household, HouseholdEvent, Move, Particulars }
import ./household_rules
import ./limit_rules
import ./lodging { Stay }
import ./money_rules
import ./offer { Offer }
import ./offer_rules
import ./ownership_rules
import ./record_rules
import ./roles { Role }
import ./stay_rules { grown }

// A form shows the message that follows each `where`.
pub type UserName = Text
  where not it.is_blank() and it.char_count() <= 100, "Enter a name of up to 100 characters."

// The last three are keyed by the offer's number, so a walk of one gives the oldest first.
pub data OfferIndexes {
  owner: store.Index<Text>,
  unchecked: store.Index<Int>,
  ranked: store.Index<Int>,
  promised: store.Index<Int>,
}

pub OfferIndexes is store.Indexes<Int, Offer> {
  fn add_keys(edit self, number: Int, offer: Offer) {
    @owner.add(offer.owner_id)
    if offer.stage is :submitted { @unchecked.add(number) }
    if offer.stage is :checked(_) | :countered(_, _) { @ranked.add(number) }
    if offer.stage is :countered(_, _) | :accepted(_) { @promised.add(number) }
  }
}

pub data StayIndexes { household: store.Index<Int> }

pub StayIndexes is store.Indexes<(Int, Text), Stay> {
  fn add_keys(edit self, _key: (Int, Text), stay: Stay) { @household.add(stay.household) }
}

// Something that happened to an offer. `terms`, `stage` and `paid` are as it left them.
pub data Event {
  at: Moment,
  author_id: Text,
  what: Happening,
  note: Note,
  terms: Terms,
  stage: Stage,
  paid: Paid = 0,
}

pub data BudgetChange { at: Moment, author_id: Text, budget: Budget }

// How many changes an owner made on the last day that they made any. The days are UTC's.
pub data Tally { day: time.Date, changes: Int }

pub type State {
  // By user id. Show these to others, and not email addresses.
  pub names: store.Table<Text, UserName> = store.Table(),

  // By user id, the id of whoever last invited them. Early releases didn't record this.
  pub inviters: store.Table<Text, Text> = store.Table(),

  // By number. Offers are numbered from 1 in the order that they're made.
  pub offers: store.Table<Int, Offer, store.InMemory, OfferIndexes> = store.Table(),
  pub contacts: store.Table<Int, Private<Contact>> = store.Table(),  // by offer

  // By offer, and then in order from 0.
  pub history: store.Table<(Int, Int), Private<Event>> = store.Table(),
  pub photos: store.Table<(Int, Text), Private<SavedFile>> = store.Table(),  // by offer and id

  // The keys in `history` of the owners' notes that no officer has dealt with, and when each came.
  pub unread: store.Table<(Int, Int), Moment> = store.Table(),
  pub fund: Fund = Fund {},
  pub budget_changes: store.Table<Int, BudgetChange> = store.Table(),  // in order from 0
  pub tallies: store.Table<Text, Tally> = store.Table(),               // by user id

  // By number. Households are numbered from 1 in the order that they're recorded.
  pub households: store.Table<Int, Household> = store.Table(),
  pub particulars: store.Table<Int, Private<Particulars>> = store.Table(),  // by household

  // By household, and then in order from 0.
  pub household_history: store.Table<(Int, Int), Private<HouseholdEvent>> = store.Table(),

  // By offer and id.
  pub stays: store.Table<(Int, Text), Stay, store.InMemory, StayIndexes> = store.Table(),
}

pub State is store.Tables

pub fn State.stays_at(self, offer: Int) -> List<Stay> {
  // The rules count the beds by this, so they'd all pass if it lost a stay.
  claim every stay_key: (Int, Text) {
    if stay_key.0 == offer and @stays.row(stay_key) is some(stay) { result.has(stay) }
  }

  claim result.size == @stays.count_under(offer)
  claim every stay in result {
    any stay_key: (Int, Text) { stay_key.0 == offer and @stays.row(stay_key) == stay }
  }

  @stays.all().under(offer).values()
}

// Each has its key in `stays`.
pub fn State.stays_of(self, household: Int) -> List<((Int, Text), Stay)> {
  claim every (stay_key, stay) in result {
    @stays.row(stay_key) == stay and stay.household == household
  }

  claim every stay_key: (Int, Text) {
    if @stays.row(stay_key) is some(stay) and stay.household == household {
      result.has((stay_key, stay))
    }
  }

  @stays.all_with_key(it => it.household, household).to_list()
}

pub const database = saved_state.Database<State>.new()

pub State is saved_state.Stored {
  keeps_members = true
  keeps_jobs = true
  keeps_files = true
  staff_role = Role.officer.rank()  // The lowest rank for an export that takes `Staff`.

  // This runs after every change, whichever mutation, job or sign-up made it. If a rule is broken,
  // nothing is saved. `stet prove` shows that no change breaks one that has a `proved require`.
  fn rules(before: State, after: State, edit tx: saved_state.Tx) {
    State {
      names,
      inviters: _,
      offers: _,
      contacts: _,
      history: _,
      photos: _,
      unread: _,
      fund: _,
      budget_changes: _,
      tallies: _,
      households: _,
      particulars: _,
      household_history: _,
      stays: _,
    } = after

    author = Author { id: tx.user_id, is_officer: tx.role >= Role.officer.rank() }

    only_own_name = names.all_changes(before.names, (member_id, _, _) => member_id == tx.user_id)
    tx.guard_rule("only an officer can set someone else's name", only_own_name or author.is_officer)

    money_rules.guard(before, after, edit tx, author)
    ownership_rules.guard(before, after, edit tx, author)
    offer_rules.guard(before, after, edit tx, author)
    evidence_rules.guard(before, after, edit tx, author)
    record_rules.guard(before, after, edit tx, author)
    limit_rules.guard(before, after, edit tx)
    household_rules.guard(before, after, edit tx, author)
    guard_stays(before, after, edit tx, author)
    guard_sizes(before, after, edit tx)
    guard_beds(before, after, edit tx)
  }

  // These are proved too, and a release tests them on the rows that it starts with.
  fn invariants(before: State, after: State, edit checks: saved_state.Checks) {
    money_rules.guard_totals(before, after, edit checks)
    ownership_rules.guard_numbering(before, after, edit checks)
  }
}

// Who may change a stay, whose it is, and what that has to add to the record.
fn guard_stays(before: State, after: State, edit tx: saved_state.Tx, author: Author) {
  State { offers, households, stays, .. } = after

  kept_placers = tx.keeps_rule(
    "only an officer who isn't its owner changes an offer's stays, and not once it's final",
    stays.all_changes(before.stays, ((number, _), _, _) => {
      offers.get(number) is some(offer)
        and author.may_judge(offer)
        and not stay_rules.is_final(offer, tx.now)
    }),
  )
  proved require kept_placers

  kept_sizes = tx.keeps_rule(
    "a stay is for one household, and has its present size if it's added, resized or given nights",
    stays.all_changes(before.stays, (_, was, now) => {
      stay = grown(was, now) else return true
      (was is none or was?.household == stay.household)
        and households.get(stay.household)?.size == stay.people
    }),
  )
  proved require kept_sizes

  kept_closed = tx.keeps_rule(
    "a closed household has no stay after its last night",
    stays.all_changes(before.stays, (_, was, now) => {
      stay = grown(was, now) else return true
      households.get(stay.household) is some(household) and stay_rules.ends_in_time(stay, household)
    })
      and households.all_changes(before.households, (number, was, now) => {
        household = now else return true
        household.last_night == was?.last_night
          or after.stays_of(number).all(row => stay_rules.ends_in_time(row.1, household))
      }),
  )
  proved require kept_closed

  kept_news = tx.keeps_rule(
    "every change to a stay is in its offer's record",
    all_listed(before, after, (number, household, change) => {
      added_entry(before.history, after.history, number)?.what is some(:stays(news))
        and news.changes.has(change)
        and households.get(household)?.name == news.name
    }),
  )
  proved require kept_news

  kept_moves = tx.keeps_rule(
    "every change to a stay is in its household's record",
    all_listed(before, after, (number, household, change) => {
      added_entry(before.household_history, after.household_history, household) is some(event)
        and event.moves.has(Move { offer: number, what: change.what })
    }),
  )
  proved require kept_moves
}

// Whether `is_listed` is true of each change to a stay, with its offer and its household. The later
// part of a stay that's divided is listed as that stay's change.
fn all_listed(before: State, after: State, is_listed: fn(Int, Int, SizedChange) -> Bool) -> Bool {
  after.stays.all_changes(before.stays, ((number, _), was, now) => {
    stay = (now else was) else return false
    is_resized(before, after, stay.household)
      or (stay_rules.as_recorded(was, now) is some(what)
        and is_listed(number, stay.household, SizedChange { people: stay.people, what }))
  })
    and all_resizings(before, after, (household, _, size, first) => {
      after.stays.all_changes(before.stays, ((number, _), was, _) => {
        stay = was else return true
        is_listed(number, household, stay_rules.as_resized(stay, size, first))
      })
    })
}

// What a change of size has to do, and what it has to leave alone.
fn guard_sizes(before: State, after: State, edit tx: saved_state.Tx) {
  State { households, stays, .. } = after

  kept_resizing = tx.keeps_rule(
    "a stay's size, or a placed household's, changes only by a recorded change of size",
    stays.all_changes(before.stays, (_, was, now) => {
      (some(earlier), some(later)) = (was, now) else return true
      later.people == earlier.people or is_resized(before, after, later.household)
    })
      and households.all_changes(before.households, (number, was, now) => {
        (some(earlier), some(later)) = (was, now) else return true
        later.size == earlier.size
          or after.stays_of(number).is_empty()
          or is_resized(before, after, number)
      }),
  )
  proved require kept_resizing

  kept_new_size = tx.keeps_rule(
    "a change of size is recorded with both sizes, and holds for every stay from its first night",
    all_resizings(before, after, (household, old_size, size, first) => {
      before.households.get(household)?.size == old_size
        and households.get(household)?.size == size
        and after.stays_of(household).all(row => row.1.nights.last < first or row.1.people == size)
    }),
  )
  proved require kept_new_size

  kept_places = tx.keeps_rule(
    "a change of size never changes where a household sleeps, or on which nights",
    all_resizings(before, after, (household, _, _, _) => {
      stays.all_changes(before.stays, ((number, _), was, now) => {
        (now else was)?.household == household
          and stay_rules.has_nights_of(was, after, household, number)
          and stay_rules.has_nights_of(now, before, household, number)
      })
    }),
  )
  proved require kept_places

  kept_earlier_counts = tx.keeps_rule(
    "a change of size never changes how many people are counted on an earlier night",
    all_resizings(before, after, (_, _, _, first) => {
      stays.all_changes(before.stays, (_, was, now) => {
        stay_rules.counts_the_same_before(first, was, now)
          and stay_rules.counts_the_same_before(first, now, was)
      })
    }),
  )
  proved require kept_earlier_counts
}

// Each stay that's added, resized or given more nights has to fit. An agreement's beds never
// change, as `guard_steps` says, but its nights may.
fn guard_beds(before: State, after: State, edit tx: saved_state.Tx) {
  State { offers, stays, .. } = after

  kept_nights = tx.keeps_rule(
    "no stay is outside the agreed nights, or those that its owner is asked for",
    stays.all_changes(before.stays, ((number, _), was, now) => {
      stay = grown(was, now) else return true
      offers.get(number) is some(offer) and stay_rules.is_in_agreed_nights(stay, offer)
    })
      and offers.all_changes(before.offers, (number, was, now) => {
        (some(earlier), some(later)) = (was, now) else return true
        after.stays_at(number).all(stay => {
          stay_rules.is_in_agreed_nights(stay, later)
            or not stay_rules.is_in_agreed_nights(stay, earlier)
        })
      }),
  )
  proved require kept_nights

  kept_beds = tx.keeps_rule(
    "on no night does an agreement hold more people than its beds",
    stays.all_changes(before.stays, ((number, _), was, now) => {
      stay = grown(was, now) else return true
      offers.get(number) is some(offer) and stay_rules.has_beds(stay, after.stays_at(number), offer)
    }),
  )
  proved require kept_beds

  kept_apart = tx.keeps_rule(
    "no household has two stays on one night",
    stays.all_changes(before.stays, (stay_key, was, now) => {
      stay = grown(was, now) else return true
      after.stays_of(stay.household)
        .all(row => row.0 == stay_key or stay_rules.are_apart(row.1, stay))
    }),
  )
  proved require kept_apart
}

fn is_resized(before: State, after: State, household: Int) -> Bool {
  added_entry(before.household_history, after.household_history, household)?.what
    is some(:resized(_, _, _))
}

// Whether `rule` allows each change of size that this change recorded. It's given the household,
// its old and new sizes and the first night.
fn all_resizings(
  before: State,
  after: State,
  rule: fn(Int, People, People, time.Date) -> Bool,
) -> Bool {
  after.household_history.all_changes(before.household_history, ((household, _), _, now) => {
    stored = now else return true
    :resized(old_size, size, first) = inside(stored).what else return true
    rule(household, old_size, size, first)
  })
}
