// The one way to record what became of a household's stays, in its history and in their offers'.
import server/backend { Tx }
import ../share/events { SizedChange, StayNews }
import ../share/terms { Name }
import ./common_rules { Author, added_entry, inside }
import ./history
import ./household { Milestone, Move, the_office }
import ./household_history
import ./record_rules { has_true_facts }
import ./state { State }
import ./stays

// Each change comes with its offer's number. The household gets one entry, and so does each of
// those offers, however many of its stays have changed. An offer's entry mails its owner.
//
// This refuses nothing, so first ask `stays.offer_for_stays` for each offer.
pub fn record(
  edit db: State,
  edit tx: Tx,
  household_number: Int,
  what: Milestone,
  changes: [(Int, SizedChange)],
) {
  proved require every (offer_number, _) in changes { stays.may_change_stays(db, tx, offer_number) }

  // The saved rules are proved of each caller from these claims alone, so they have to say all that
  // it saves.
  claim identical(db, State {
    ..old db,
    history: db.history,
    household_history: db.household_history,
  })

  claim tx.now == old tx.now and tx.user_id == old tx.user_id and tx.role == old tx.role
  claim if succeeds { adds_only_news(old db, db, old tx) }
  claim if succeeds { adds_one_event(old db, db, old tx, household_number, what) }

  // Each change is in its offer's new entry, and among the moves in the household's.
  claim if succeeds {
    every (offer_number, change) in changes {
      added_entry(old db.history, db.history, offer_number)?.what is some(:stays(news))
        and news.changes.has(change)
        and db.households.row(household_number)?.name == news.name
    }
  }

  claim if succeeds {
    added_entry(old db.household_history, db.household_history, household_number) is some(event)
      and event.what == what
      and every (offer_number, change) in changes {
        event.moves.has(Move { offer: offer_number, what: change.what })
      }
  }

  name = db.households.get(household_number)?.name else panic("no household is deleted")
  tell_owners(edit db, edit tx, by_offer(name, changes))
  moves = changes.map(((offer_number, change)) => Move { offer: offer_number, what: change.what })
  prove every (offer_number, change) in changes {
    moves.has(Move { offer: offer_number, what: change.what })
  }

  household_history.record(edit db, tx, household_number, what, moves: moves)
}

fn by_offer(name: Name, changes: [(Int, SizedChange)]) -> Map<Int, StayNews> {
  claim every (offer_number, change) in changes {
    result.get(offer_number) is some(news) and news.name == name and news.changes.has(change)
  }

  claim every offer_number, _ in result {
    any row in changes { row.0 == offer_number }
  }

  Map.of(changes, ((offer_number, _)) => {
    there = changes.filter(row => row.0 == offer_number).map(row => row.1)
    (offer_number, StayNews { name, changes: there })
  })
}

fn tell_owners(edit db: State, edit tx: Tx, all_news: Map<Int, StayNews>) {
  proved require every offer_number, _ in all_news { stays.may_change_stays(db, tx, offer_number) }
  claim identical(db, State { ..old db, history: db.history })
  claim tx.now == old tx.now and tx.user_id == old tx.user_id and tx.role == old tx.role
  claim if succeeds {
    has_told(old db, db, old tx, all_news, SpecMap<Int, StayNews>())
  }

  spec before = db
  spec first_tx = tx
  for offer_number, news in all_news {
    invariant tx.now == first_tx.now and tx.user_id == first_tx.user_id and tx.role == first_tx.role
    invariant identical(db, State { ..before, history: db.history })
    invariant has_told(before, db, first_tx, all_news, _rest)
    invariant every waiting, _ in _rest {
      db.history.count_in(:under(waiting)) == before.history.count_in(:under(waiting))
    }

    offer = db.offers.get(offer_number) else panic("the caller has found it")
    history.record(edit db, edit tx, offer_number, offer, :stays(news))
  }
}

// Whether each offer with news has just that added to its history, unless it's still `waiting`. A
// proof's counts have no limit, so this has to say that `end` fits in a key.
spec fn has_told(
  before: State,
  after: State,
  tx: Tx,
  all_news: Map<Int, StayNews>,
  waiting: SpecMap<Int, StayNews>,
) -> Bool {
  (every offer_number, news in all_news {
    end = before.history.count_in(:under(offer_number))
    waiting.has(offer_number)
      or (end <= Int.max_value()
        and before.offers.row(offer_number) is some(offer)
        and stays.may_change_stays(before, tx, offer_number)
        and before.history.row((offer_number, end)) is none
        and after.history.row((offer_number, end))
          == history.new_entry(tx, offer, :stays(news), ""))
  })
    and every offer_number: Int, position: Int {
      after.history.row((offer_number, position)) == before.history.row((offer_number, position))
        or (all_news.has(offer_number)
          and not waiting.has(offer_number)
          and position == before.history.count_in(:under(offer_number)))
    }
}

// Whether the offers' histories have gained only news, where the officer may change the stays.
spec fn adds_only_news(before: State, after: State, tx: Tx) -> Bool {
  every offer_number: Int, position: Int {
    key = (offer_number, position)
    after.history.row(key) == before.history.row(key)
      or (before.history.row(key) is none
        and position == before.history.count_in(:under(offer_number))
        and stays.may_change_stays(before, tx, offer_number)
        and before.offers.row(offer_number) is some(offer)
        and after.history.row(key) is some(stored)
        and stored.owner == offer.owner_id
        and inside(stored).what is :stays(_)
        and has_true_facts(
          inside(stored),
          offer,
          Author { id: tx.user_id, is_officer: true },
          tx.now,
        ))
  }
}

// Whether the households' histories have gained just that one entry.
spec fn adds_one_event(
  before: State,
  after: State,
  tx: Tx,
  household_number: Int,
  what: Milestone,
) -> Bool {
  key = (household_number, before.household_history.count_in(:under(household_number)))
  after.household_history.differs_only_at(before.household_history, key)
    and before.household_history.row(key) is none
    and after.household_history.row(key) is some(stored)
    and stored.owner == the_office
    and inside(stored).what == what
    and inside(stored).author_id == tx.user_id
    and inside(stored).at == tx.now
}
