// The saved rules for how a household may change, and what that has to add to its history.
import server/saved_state
import ./common_rules { Author, added_entry, inside }
import ./household { the_office }
import ./state { State }

pub fn guard(before: State, after: State, edit tx: saved_state.Tx, author: Author) {
  State { households, particulars, household_history, .. } = after

  kept_households = tx.keeps_rule(
    "a new household takes the next number, and none is deleted",
    households.all_changes(before.households, (number, was, next) => {
      next is not none and (was is not none or number == before.households.size() + 1)
    }),
  )
  proved require kept_households

  kept_particulars = tx.keeps_rule(
    "a household's phone number and note belong to the office",
    particulars.all_changes(before.particulars, (_, _, next) => next?.owner == the_office),
  )
  proved require kept_particulars

  kept_recording = tx.keeps_rule(
    "every change to a household is recorded",
    households.all_changes(before.households, (number, _, _) => {
      added_entry(before.household_history, household_history, number) is not none
    })
      and particulars.all_changes(before.particulars, (number, _, _) => {
        added_entry(before.household_history, household_history, number) is not none
      }),
  )
  proved require kept_recording

  kept_record = tx.keeps_rule(
    "a household's record is only added to, by an officer, with the true author and time",
    household_history.all_changes(before.household_history, ((number, position), was, next) => {
      author.is_officer
        and was is none
        and position == before.household_history.count_under(number)
        and next is some(stored)
        and stored.owner == the_office
        and inside(stored).author_id == author.id
        and inside(stored).at == tx.now
    }),
  )
  proved require kept_record
}
