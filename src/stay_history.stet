// The one way to record what became of a household's stays, in its history and in their offers'.
import server/backend { Tx }
import ../share/events { SizedChange, StayNews }
import ../share/terms { Name }
import ./history
import ./household { Milestone, Move }
import ./household_history
import ./state { State }
import ./stays

// Each change comes with its offer's number. The household gets one entry, and so does each of
// those offers, however many of its stays have changed. An offer's entry mails its owner.
//
// This refuses nothing, so first ask `stays.offer_for_stays` for each offer.
pub fn record(
  edit db: State,
  edit tx: Tx,
  household_number: Int,
  what: Milestone,
  changes: [(Int, SizedChange)],
) {
  proved require every (offer_number, _) in changes { stays.may_change_stays(db, tx, offer_number) }

  name = db.households.get(household_number)?.name else panic("no household is deleted")
  spec before = db
  all_news = by_offer(name, changes)
  tell_owners(edit db, edit tx, all_news)
  moves = changes.map(((offer_number, change)) => Move { offer: offer_number, what: change.what })
  household_history.record(edit db, tx, household_number, what, moves: moves)

  // Each change is in its offer's new entry, and among the household's moves.
  prove every (offer_number, change) in changes {
    end = before.history.count_in(:under(offer_number))
    moves.has(Move { offer: offer_number, what: change.what })
      and all_news.get(offer_number) is some(news)
      and news.changes.has(change)
      and news.name == name
      and end <= max_counted_rows
      and before.history.row((offer_number, end)) is none
      and db.offers.row(offer_number) is some(offer)
      and db.history.row((offer_number, end)) == history.new_entry(tx, offer, :stays(news), "")
  }
}

fn by_offer(name: Name, changes: [(Int, SizedChange)]) -> Map<Int, StayNews> {
  claim every (offer_number, change) in changes {
    result.get(offer_number) is some(news) and news.name == name and news.changes.has(change)
  }

  claim every offer_number, _ in result {
    any row in changes { row.0 == offer_number }
  }

  Map.of(changes, ((offer_number, _)) => {
    there = changes.filter(row => row.0 == offer_number).map(row => row.1)
    (offer_number, StayNews { name, changes: there })
  })
}

fn tell_owners(edit db: State, edit tx: Tx, all_news: Map<Int, StayNews>) {
  proved require every offer_number, _ in all_news { stays.may_change_stays(db, tx, offer_number) }
  claim identical(db, State { ..old db, history: db.history })
  claim if succeeds {
    has_told(old db, db, old tx, all_news, SpecMap<Int, StayNews>())
  }

  spec before = db
  spec first_tx = tx
  for offer_number, news in all_news {
    invariant tx.now == first_tx.now and tx.user_id == first_tx.user_id and tx.role == first_tx.role
    invariant identical(db, State { ..before, history: db.history })
    invariant has_told(before, db, first_tx, all_news, _rest)
    invariant every waiting, _ in _rest {
      db.history.count_in(:under(waiting)) == before.history.count_in(:under(waiting))
    }

    offer = db.offers.get(offer_number) else panic("the caller has found it")
    history.record(edit db, edit tx, offer_number, offer, :stays(news))
  }
}

// The saved rules find a new entry by the store's `count_under`, which a proof knows to return only
// for this many rows. It isn't a limit of this app, and no table could get near it.
const max_counted_rows = 1 << 50

// Whether each offer with news has just that added to its history, unless it's still `waiting`.
spec fn has_told(
  before: State,
  after: State,
  tx: Tx,
  all_news: Map<Int, StayNews>,
  waiting: SpecMap<Int, StayNews>,
) -> Bool {
  (every offer_number, news in all_news {
    end = before.history.count_in(:under(offer_number))
    waiting.has(offer_number)
      or (end <= max_counted_rows
        and before.offers.row(offer_number) is some(offer)
        and before.history.row((offer_number, end)) is none
        and after.history.row((offer_number, end))
          == history.new_entry(tx, offer, :stays(news), ""))
  })
    and every offer_number: Int, position: Int {
      after.history.row((offer_number, position)) == before.history.row((offer_number, position))
        or (all_news.has(offer_number)
          and not waiting.has(offer_number)
          and position == before.history.count_in(:under(offer_number)))
    }
}
