# Notes

## Rules that must always hold

### Money
- Accepted repairs, the money that's held for counters and what was paid on canceled repairs never
  together exceed the budget, even when two officers act together. So the budget can't be cut below them.
- Only an officer sets the budget.
- Only an officer puts a checked estimate on an offer, and never on their own.
- An offer is accepted only at its checked estimate: by an officer who isn't its owner, or by its
  owner agreeing to a counter.
- A check is for the offer as it was checked. If the owner changes anything but their phone number
  or photos, it has to be checked again.

### Owners
- Nobody but its owner makes an offer or changes its beds, months or repair.
- An owner who is now an officer can't change their offer's terms or address.
- A counter asks for more months than were offered, or, if the checked estimate is below the owner's,
  for the same months or more. It binds the owner only after the owner agrees.
- No new deal is below its owner's estimate unless the owner agreed to that figure.
- The beds, months, repair and cost that were accepted aren't changed afterwards. An officer can
  only cancel them whole.
- Once an opening day is over in every time zone, an agreement's nights change only by its owner's yes.
- No officer sets or asks for an opening day whose months are already over.
- Once an agreement's last night is over, it's final. Its opening day stays, and it can't be canceled.
- Nobody decides on an offer that has changed since they saw it.

### Ranking
- Checked offers are ranked by checked estimate ÷ (beds × months), lowest first, with no rounding.
  A tie goes to the earlier offer. An edited offer keeps its number, which settles that.
- Going down the ranking, an offer is marked if it fits the money that the marked offers above it
  leave. The marked offers together never cost more than the remaining money.

### Beds
- On no night does an agreement hold more people than its beds, or anyone outside its agreed nights,
  even when two officers act together. While a request waits, its stays fit the nights that were
  asked for too, so an owner's yes is never refused because of a stay.
- No household has two stays on one night.
- A stay has its own size. One that's added, resized or given more nights has its household's
  present size.
- A change of size never changes where a household sleeps, or on which nights.
- A change of size never changes how many people are counted on a night before its first.
- A closed household has no stay after its last night.
- A household is on "Who needs beds" just if it lacks a bed on one of the 30 nights from tonight, up
  to any last night that it has.
- Only an officer changes a household or a stay, and never a stay at their own property.
- The stays at a final agreement never change.
- An owner learns nothing of a household but its name, size and nights at their own properties.

### The record
- No offer or household is ever deleted. Every change to an offer, a household, a stay or the budget
  is recorded, with who made it and when, and the record is never rewritten.
- Each entry in an offer's history shows whether it's the owner's or the office's, whatever its
  author's name or present role.

### Accounts
- An invitation that's unused when its sender is disabled or demoted never works. It belongs to
  whoever sent it last. That leaves out those from before senders were recorded, as README.md says.

### Who may see and do what
| | Sees | Does |
|-|-|-|
| A visitor | How the scheme works | Joins as an owner, or signs in |
| An owner | Their own offers, with each one's history, its stays, its place in the ranking and whether it's marked. Never another's offer, or the budget | Makes, edits and withdraws offers, adds photos, agrees to or declines a counter or a request, and writes to the office |
| An officer | Every offer and household, the ranking and the budget | Sets the budget, checks estimates, accepts, counters, turns down, cancels, records when beds open or asks to change that, records and places households, writes to owners, and invites or disables owners |
| An admin | The same as an officer | The same, and gives out roles |

## Other rules
- Officers can't make offers. An owner who becomes an officer is still only the owner of their
  earlier ones, so another officer has to decide those. They can still change the phone number and
  photos, write, answer and withdraw.
- Anyone may join, with a mailed code, under any name. Nobody renames themselves. The limits below
  are for each account.
- An ended invitation leaves People, as a deleted one does. Giving an invitee another role doesn't
  change whose invitation it is.
- The marking passes over an offer that's too dear, and marks any later one that still fits.
- Officers may accept or counter any checked offer that the remaining money covers, in any order.
  They're first told which marked offers would no longer fit.
- An owner's yes to a counter closes the deal. So a counter holds the repair's money until it's
  answered or taken back, and a yes is never refused for lack of money.
- Removing a photo stops a decision that's being made. Adding one doesn't, and nor does a new phone
  number or a message.
- A countered offer stays in the ranking, on the months that its owner offered, and is marked as held.
  It can't be edited, checked again or accepted until the counter is answered or taken back. A counter
  doesn't expire.
- If an offer changes under an open dialog, the next press decides nothing. A dialog that has given
  way to "This offer has changed" has to be opened afresh. It says where the offer now stands, on the
  board as on the offer's own page, and stays until it's closed.
- An offer that's checked below its owner's estimate is ranked and marked like any other, but the
  board says that it needs a counter, and has no Accept for it. The owner is shown both figures.
- An offer whose counter is declined can be countered again, or accepted as it was made unless it's
  checked below its owner's estimate.
- Before Accept or Counter can be sent, it names every other accepted or countered offer at the same
  address, whoever owns it, with its repair. The officer may go ahead. A press that missed one,
  as when two officers act together, is refused, and can be made again. Addresses are the same if
  their letters and digits are, ignoring case. Owners are told nothing of this.
- An owner can withdraw until their offer is accepted. Withdrawing, turning down and canceling are
  final, and the last two need a reason, which the owner sees.
- Canceling asks how much has been paid out, from $0 to the whole cost, with nothing filled in. That
  counts against the budget for good, and can't be corrected. It's in the offer's history, which the
  owner sees, and among the budget's figures once there is any. Earlier cancelations count as $0.
- An opening day is between the day of the deal and a year from now. The months are calendar months
  from that day. An agreement can't be canceled while it has one.
- An officer can move or clear an opening day at once until it's over in every time zone. After that
  it's a request: the owner is mailed, sees the old and new nights, and agrees or declines, and the
  old day stands meanwhile. A deal has one request at a time, which has to be for another day. An
  officer can take it back, and it lapses when the old months are over, which the history then says.
- The warning that past nights will count as given is for a day that's typed, and is before today on
  the officer's device. A request that has waited until its own months are over can still be agreed
  to, and the agreement is then final at once.
- A new opening day that an owner agreed to can be moved without asking until it's over too.
- Amounts are in US dollars. A repair costs up to $100,000,000, for up to 1,000 beds and 120 months.
  The cost per bed per month is shown to the nearest cent, so two that look equal may not be a tie.
- An owner with 20 offers waiting for a check can't make a new one. That never stops an edit, so
  editing checked offers can leave more than 20 waiting.
- An owner can have 10 unread messages on each offer, and 50 unread notes in all. With 50, they can
  still decline or withdraw, but without a note.
- An owner can make 300 changes a day, by UTC: offers, edits, photos and messages together. Agreeing,
  declining and withdrawing don't count, and are never held up by this.
- An offer has up to 8 photos, of up to 12 MB each, and an owner up to 200, or 500 MB. They can be
  added until the offer is closed, and removed only while it's waiting for a check.
- An owner is mailed a link whenever the office acts on their offer or writes. Officers aren't mailed.
  An owner's note stays on the board until an officer marks it as read, or writes back from a screen
  that shows it.
- Disabling an owner leaves their offers as they are, for an officer to turn down. Ranks and marks
  stay, and an officer can still accept, counter or place a household there. No mail goes to a
  disabled owner, and no dialog says that it does. Other owners are told nothing of it.

### Households and stays
- A household's name, phone number and note have the limits that an offer's do: 80, 40 and 2,000
  characters. Two households may have one name, and are told apart by their numbers.
- "Tonight" is the date on the officer's own device.
- An open household's size can be changed from tonight or an earlier night. The server doesn't know
  the device's date, so it refuses only a night that hasn't begun in any time zone.
- Its stays take the new size from that night on, and one that began earlier becomes two. A stay that
  already has the size is left alone, even if it's final or the officer's own, and none are joined.
- A change of size that's short of beds is refused whole, and names the first night that's short. The
  free beds that it names include those that the household already has.
- It's also refused whole if it reaches a stay that the officer can't change, at a final agreement or
  at their own property, and names that property.
- Giving the present size with an earlier night resizes the stays since then. If nothing would
  change, nothing is recorded.
- "Correct the details" changes a size only while the household has no stays, whether it's open or
  closed.
- A stay that isn't for the present size can't take any night that it doesn't have, so it can't be
  moved either.
- A stay is refused for the earliest night that has anything wrong with it. Changing a stay changes
  its nights. To move a household, shorten or remove one stay and add another.
- A screen is out of date once anything about that household has changed, including its other stays.
  A correction is refused only if the name, size, phone number or note has. A stay never makes an
  offer's screen out of date, so it doesn't hold up an owner's answer.
- Closing takes effect at once, even if the last night is still to come. It shortens the stay that
  runs past that night and removes any later ones, and reopening doesn't bring them back. Up to
  that night it's found room and placed like an open one, and its stays can be changed or removed.
  A stay that runs later is refused for that, whatever else is wrong with its nights.
- A closing that would cut a stay at a final agreement, or at the officer's own property, is refused
  whole, and says which stay is in the way.
- Correcting a household's name mails nobody. An owner's list of stays shows the new name, and earlier
  entries in the history keep the old.
- Finding room leaves out final agreements. It shows an officer's own property, but they can't choose it.
- For a night when the household has a bed, "Find room" gives the last night of its unbroken run at
  that agreement, however many stays make it up. The stays themselves aren't joined.
- Searching by name ignores case and accents, and looks through every household, including the closed.
- Moving or clearing an opening day counts every stay, past ones included. While a request to clear
  the day waits, the agreement takes no stays.
- An owner is sent one mail for each of their offers whose stays a change touches. It names no
  household, and neither it nor the history says that a household has gone home.
- An offer's history gives only the sizes and nights of its own stays. So an owner isn't told a size
  that the household has only elsewhere, or a first night that's before their stay.
- Tonight's free beds are those that are open and not taken, even if a waiting request keeps them
  from being filled. Beds whose agreed nights are over are in none of tonight's figures.
- The spreadsheet of stays has all of them, past ones included, with the household's phone number.
