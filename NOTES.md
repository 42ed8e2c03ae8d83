# Notes

## Open questions
The brief and the tickets leave these open. Each says what the app does today.

1. **After an owner agrees to a new opening day, does the next change need their yes too?** Only once
   the new day is over. Until then, or if they agreed to clear it, the office can set the day as for
   any deal that hasn't begun. The alternative is to ask the owner about every later change.
2. **Should people be able to rename themselves?** They can't: a name is chosen on joining, or by
   whoever invites them. The ticket's case 8 has Ann rename herself Olga, and is tested with an owner
   who joins under that name. A rename would also change the name on every earlier entry.

## Rules that must always hold

### Money
- Accepted repairs, the money that's held for counters and what was paid on canceled repairs never
  together exceed the budget, even when two officers act together. So the budget can't be cut below them.
- Only an officer sets the budget.
- Only an officer puts a checked estimate on an offer, and never on their own.
- An offer is accepted only at its checked estimate: by an officer who isn't its owner, or by its
  owner agreeing to a counter.
- A check is for the offer as it was checked. If the owner changes anything but their phone number
  or photos, it has to be checked again.

### Owners
- Nobody but its owner makes an offer or changes its beds, months or repair.
- An owner who is now an officer can't change their offer's terms or address.
- A counter asks for more months than were offered, or, if the checked estimate is below the owner's,
  for the same months or more. It binds the owner only after the owner agrees.
- No new deal is below its owner's estimate unless the owner agreed to that figure.
- The beds, months, repair and cost that were accepted aren't changed afterwards. An officer can
  only cancel them whole.
- Once an opening day is over in every time zone, an agreement's nights change only by its owner's yes.
- Once an agreement's last night is over, it's final. Its opening day stays, and it can't be canceled.
- Nobody decides on an offer that has changed since they saw it.

### Ranking
- Checked offers are ranked by checked estimate ÷ (beds × months), lowest first, with no rounding.
  A tie goes to the earlier offer. An edited offer keeps its number, which settles that.
- Going down the ranking, an offer is marked if it fits the money that the marked offers above it
  leave. The marked offers together never cost more than the remaining money.

### The record
- No offer is ever deleted. Every change to an offer or to the budget is recorded, with who made it
  and when, and the record is never rewritten.
- Each entry in an offer's history shows whether it's the owner's or the office's, whatever its
  author's name or present role.

### Who may see and do what
| | Sees | Does |
|-|-|-|
| A visitor | How the scheme works | Joins as an owner, or signs in |
| An owner | Their own offers, with each one's history, its place in the ranking and whether it's marked. Never another's offer, or the budget | Makes, edits and withdraws offers, adds photos, agrees to or declines a counter or a request, and writes to the office |
| An officer | Every offer, the ranking and the budget | Sets the budget, checks estimates, accepts, counters, turns down, cancels, records when beds open or asks to change that, writes to owners, and invites or disables owners |
| An admin | The same as an officer | The same, and gives out roles |

## Other rules
- Officers can't make offers. An owner who becomes an officer is still only the owner of their
  earlier ones, so another officer has to decide those. They can still change the phone number and
  photos, write, answer and withdraw.
- Anyone may join, with a mailed code, under any name. The limits below are for each account.
- The marking passes over an offer that's too dear, and marks any later one that still fits.
- Officers may accept or counter any checked offer that the remaining money covers, in any order.
  They're first told which marked offers would no longer fit.
- An owner's yes to a counter closes the deal. So a counter holds the repair's money until it's
  answered or taken back, and a yes is never refused for lack of money.
- Removing a photo stops a decision that's being made. Adding one doesn't, and nor does a new phone
  number or a message.
- A countered offer stays in the ranking, on the months that its owner offered, and is marked as held.
  It can't be edited, checked again or accepted until the counter is answered or taken back. A counter
  doesn't expire.
- If an offer changes under an open dialog, the next press decides nothing. A dialog that has given
  way to "This offer has changed" has to be opened afresh. It says where the offer now stands, on the
  board as on the offer's own page, and stays until it's closed.
- An offer that's checked below its owner's estimate is ranked and marked like any other, but the
  board says that it needs a counter, and has no Accept for it. The owner is shown both figures.
- An offer whose counter is declined can be countered again, or accepted as it was made unless it's
  checked below its owner's estimate.
- Before Accept or Counter can be sent, it names every other accepted or countered offer at the same
  address, whoever owns it, with its repair. The officer may go ahead. A press that missed one,
  as when two officers act together, is refused, and can be made again. Addresses are the same if
  their letters and digits are, ignoring case. Owners are told nothing of this.
- An owner can withdraw until their offer is accepted. Withdrawing, turning down and canceling are
  final, and the last two need a reason, which the owner sees.
- Canceling asks how much has been paid out, from $0 to the whole cost, with nothing filled in. That
  counts against the budget for good, and can't be corrected. It's in the offer's history, which the
  owner sees, and among the budget's figures once there is any. Earlier cancelations count as $0.
- An opening day is between the day of the deal and a year from now. The months are calendar months
  from that day. An agreement can't be canceled while it has one.
- An officer can move or clear an opening day at once until it's over in every time zone. After that
  it's a request: the owner is mailed, sees the old and new nights, and agrees or declines, and the
  old day stands meanwhile. A deal has one request at a time, which has to be for another day. An
  officer can take it back, and it lapses when the old months are over, which the history then says.
- Amounts are in US dollars. A repair costs up to $100,000,000, for up to 1,000 beds and 120 months.
  The cost per bed per month is shown to the nearest cent, so two that look equal may not be a tie.
- An owner can have 20 offers waiting for a check, 10 unread messages on each offer, and 50 unread
  notes in all. With 50, they can still decline or withdraw, but without a note.
- An owner can make 300 changes a day, by UTC: offers, edits, photos and messages together. Agreeing,
  declining and withdrawing don't count, and are never held up by this.
- An offer has up to 8 photos, of up to 12 MB each, and an owner up to 200, or 500 MB. They can be
  added until the offer is closed, and removed only while it's waiting for a check.
- An owner is mailed a link whenever the office acts on their offer or writes. Officers aren't mailed.
  An owner's note stays on the board until an officer marks it as read, or writes back from a screen
  that shows it.
- Disabling an owner leaves their offers as they are, for an officer to turn down.
