// The saved rules that hold each owner to the limits in owner_limits.stet.
import server/saved_state
import ./common_rules { inside }
import ./owner_limits { max_daily_changes, max_unread_per_owner, next_tally, unread_from }
import ./state { State }

pub fn guard(before: State, after: State, edit tx: saved_state.Tx) {
  State { offers, history, unread, tallies, .. } = after

  kept_counting = tx.keeps_rule(
    "each entry by an owner counts toward their day's limit, unless it's an answer",
    history.all_changes(before.history, (_, _, next) => {
      next is some(stored)
        and (stored.owner != tx.user_id
          or inside(stored).what
            is :step(:agree | :decline | :agree_opening | :decline_opening | :withdraw)
          or tallies.get(tx.user_id) == next_tally(before, tx.user_id, tx.now))
    }),
  )
  proved require kept_counting

  kept_daily_limit = tx.keeps_rule(
    "an owner's tally only goes up, and stops at the day's limit",
    tallies.all_changes(before.tallies, (owner_id, _, next) => {
      expected = next_tally(before, owner_id, tx.now)
      owner_id == tx.user_id and next == expected and expected.changes <= max_daily_changes
    }),
  )
  proved require kept_daily_limit

  has_room = unread.all_changes(before.unread, ((number, _), _, next) => {
    next is none
      or (offers.get(number) is some(offer)
        and unread_from(after, offer.owner_id) <= max_unread_per_owner)
  })

  tx.guard_rule("one owner has only so many notes on the board", has_room)
}
