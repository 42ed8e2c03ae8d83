// The saved rules for who makes an offer, which number it takes, and what stays theirs.
import server/saved_state
import ./common_rules { Author }
import ./state { State }

pub fn guard(before: State, after: State, edit tx: saved_state.Tx, author: Author) {
  State { offers, contacts, photos, .. } = after

  kept_owner = tx.keeps_rule(
    "an offer is made by its owner, and stays theirs",
    offers.all_changes(before.offers, (_, was, next) => match (was, next) {
      (none, some(made)) =>
        made.owner_id == tx.user_id and made.stage is :submitted and made.paid == 0
      (some(earlier), some(later)) => later.owner_id == earlier.owner_id
      (_, none) => false
    }),
  )
  proved require kept_owner

  kept_bidders = tx.keeps_rule(
    "an officer makes no offers",
    not author.is_officer or offers.all_changes(before.offers, (_, was, _) => was is not none),
  )
  proved require kept_bidders

  kept_numbers = tx.keeps_rule(
    "a new offer takes the next number, and keeps the time that it was made",
    offers.all_changes(before.offers, (number, was, next) => match was {
      none => number == before.offers.size() + 1 and next?.made_at == tx.now
      some(earlier) => next?.made_at == earlier.made_at
    }),
  )
  proved require kept_numbers

  // Ties are settled by number, so a later offer must never get ahead of an earlier one.
  if not tx.skips_proof {
    proved require if is_numbered_from_one(before) { new_offers_come_last(before, after) }
  }

  kept_contacts = tx.keeps_rule(
    "only its owner changes an offer's address or phone number",
    contacts.all_changes(before.contacts, (number, _, next) => {
      next?.owner == tx.user_id and offers.get(number)?.owner_id == tx.user_id
    }),
  )
  proved require kept_contacts

  kept_photos = tx.keeps_rule(
    "only its owner changes an offer's photos",
    photos.all_changes(before.photos, ((number, _), _, next) => {
      offers.get(number)?.owner_id == tx.user_id and (next is none or next?.owner == tx.user_id)
    }),
  )
  proved require kept_photos
}

pub fn guard_numbering(before: State, after: State, edit checks: saved_state.Checks) {
  State { offers, .. } = after

  has_no_gaps = offers.all_changes(before.offers, (number, was, _) => {
    was is not none or 1 <= number <= offers.size()
  })

  kept_numbering = checks.keeps_rule("offers are numbered from 1, with no gaps", has_no_gaps)
  proved require kept_numbering

  // The first of these is a step toward the second, which isn't proved of a start without it.
  proved require if checks.have_passed() { has_no_gaps }
  proved require if is_numbered_from_one(before) and checks.have_passed() {
    is_numbered_from_one(after)
  }
}

spec fn is_numbered_from_one(db: State) -> Bool {
  every number: Int {
    if db.offers.row(number) is not none { 1 <= number <= db.offers.size() }
  }
}

pub proof fn a_new_state_is_numbered() { claim is_numbered_from_one(State {}) }

spec fn new_offers_come_last(before: State, after: State) -> Bool {
  every earlier: Int, later: Int {
    if before.offers.row(earlier) is not none
        and before.offers.row(later) is none
        and after.offers.row(later) is not none {
      earlier < later
    }
  }
}
