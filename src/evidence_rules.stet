// The saved rules for what an officer's check rests on: an offer's address and photos, and an
// officer's own terms. These judge offers.stet and photos.stet, so they're written apart from them.
import server/private_rows { Private }
import server/saved_state
import ../share/terms { Address, Contact }
import ./common_rules { Author, all_edits, inside }
import ./offer { Offer }
import ./offer_rules
import ./state { State }

pub fn guard(before: State, after: State, edit tx: saved_state.Tx, author: Author) {
  State { offers, contacts, photos, .. } = after

  kept_addresses = tx.keeps_rule(
    "a new address has to be checked again, and is refused from a counter on",
    contacts.all_changes(before.contacts, (number, was, next) => {
      earlier = before.offers.get(number) else return true
      address_in(next) == address_in(was)
        or (offers.get(number) is some(later) and starts_over(earlier, later))
    }),
  )
  proved require kept_addresses

  kept_bids = tx.keeps_rule(
    "an officer changes no offer's terms or address, except by agreeing to a counter on their own",
    not author.is_officer
      or (all_edits(before, after, (was, next) => offer_rules.keeps_bid(was, next))
        and contacts.all_changes(
          before.contacts,
          (_, was, next) => address_in(next) == address_in(was),
        )),
  )
  proved require kept_bids

  kept_evidence = tx.keeps_rule(
    "a photo is removed only before the check, and that raises the revision",
    photos.all_changes(before.photos, ((number, _), was, _) => {
      was is none
        or (before.offers.get(number) is some(earlier)
          and earlier.stage is :submitted
          and offers.get(number) is some(later)
          and later.revision > earlier.revision)
    }),
  )
  proved require kept_evidence
}

// What a new address has to do to the offer, since the check was of another building.
fn starts_over(was: Offer, next: Offer) -> Bool {
  was.stage is :submitted | :checked(_)
    and next.stage is :submitted
    and next.revision > was.revision
}

fn address_in(stored: Private<Contact>?) -> Address? { inside(try stored).address }
