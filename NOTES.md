# Notes

README.md has the limits, and defines *agreement*, *over* and *final*. An offer's *terms* are its
property's name, kind and area, and its repair, estimate, beds and months.

## Rules that must always hold

### Money and offers
- Accepted repairs, the money that's held for counters and what was paid on canceled repairs never
  together exceed the budget, even when two officers act together. So the budget can't be cut below them.
- Only an officer sets the budget. Only an officer who isn't its owner checks, accepts, counters,
  turns down or cancels an offer.
- Nobody but its owner makes an offer or changes its terms. An officer makes none, and can't change
  the terms or address of one that they made as an owner.
- A check is for the offer as it was checked. If the owner changes anything but their phone number
  or photos, it has to be checked again.
- An offer is accepted only at its checked estimate: by an officer, or by its owner agreeing to a
  counter. No new agreement is below its owner's estimate unless they agreed to that figure.
- A counter asks for more months than were offered, or, if the checked estimate is below the owner's,
  for the same months or more. It binds the owner only after the owner agrees.
- Nobody decides on an offer that has changed since they saw it.

### Agreements
- The beds, months, repair and cost that were accepted aren't changed afterwards. An officer can
  only cancel them whole.
- Once an opening day is over, the agreement's nights change only by its owner's yes.
- No officer sets or asks for an opening day whose months are already over.
- A final agreement keeps its opening day and its stays, and can't be canceled.

### Ranking
- Checked offers are ranked by checked estimate ÷ (beds × months), lowest first, with no rounding.
  A tie goes to the earlier offer. An edited offer keeps its number, which settles that.
- Going down the ranking, an offer is marked just if it fits the money that the marked offers above
  it leave. The marked offers together never cost more than the remaining money.

### Beds
- On no night does an agreement hold more people than its beds, or anyone outside its agreed nights,
  even when two officers act together. While a request waits, its stays fit the nights that were
  asked for too, so an owner's yes is never refused because of a stay.
- No household has two stays on one night, and a closed one has none after its last night.
- A stay has its own size. One that's added, resized or given more nights has its household's
  present size.
- A change of size never changes where a household sleeps, on which nights, or how many people are
  counted on a night before its first.
- A household is on "Who needs beds" just if it lacks a bed on one of the 30 nights from tonight, up
  to any last night that it has.
- Only an officer changes a household or a stay, and never a stay at their own property.
- An owner learns nothing of a household but its name, size and nights at their own properties.

### The record and accounts
- No offer or household is ever deleted. Every change to an offer, a household, a stay or the budget
  is recorded, with who made it and when, and the record is never rewritten.
- Each entry in an offer's history shows whether it's the owner's or the office's, whatever its
  author's name or present role.
- An invitation that's unused when its sender is disabled or demoted never works. It belongs to
  whoever sent it last. That leaves out those from before senders were recorded.

### Who may see and do what
| | Sees | Does |
|-|-|-|
| A visitor | How the scheme works | Joins as an owner, with a mailed code, or signs in |
| An owner | Their own offers, with each one's history, its stays, its place in the ranking and whether it's marked. Never another's offer, or the budget | Makes, edits and withdraws offers, adds photos, agrees to or declines a counter or a request, and writes to the office |
| An officer | Every offer and household, the ranking and the budget | Sets the budget, checks estimates, accepts, counters, turns down, cancels, records when beds open or asks to change that, records and places households, writes to owners, and invites or disables owners |
| An admin | The same as an officer | The same, gives out roles, and demotes or disables other admins |

## Other rules

### Accounts
- Nobody renames themselves.
- An owner who becomes an officer can still change their offers' phone numbers and photos, write,
  answer and withdraw.
- An ended invitation leaves People, and its address can be invited again. Giving an invitee another
  role doesn't change whose invitation it is.
- A disabled owner gets no mail, and no dialog says that they do. Their offers keep their ranks and
  marks. Officers are told so in the ranking, on the offer's page, under "Find room" and in the
  dialogs that accept, counter or change a stay, and may go ahead. Other owners are told nothing.

### Offers
- Officers may accept or counter any checked offer that the remaining money covers, in any order.
  They're first told which marked offers would no longer fit, and of every other accepted or countered
  repair at that address, whoever owns it. A press that missed one of those is refused, and can be
  made again. Owners are told nothing of this.
- A counter holds the repair's money until it's answered or taken back, and doesn't expire. Meanwhile
  the offer is ranked on its owner's months, is marked as held, and can't be edited, checked again or
  accepted. A yes closes the deal, and a no leaves the offer as it was before the counter.
- An offer that's checked below its owner's estimate is ranked and marked like any other, but the
  board says that it needs a counter, and has no Accept for it. The owner is shown both figures.
- The cost per bed per month is shown to the nearest cent, so two that look equal may not be a tie.
- If an offer changes under an open dialog, the next press decides nothing. Removing a photo counts
  as a change, but a new photo, phone number, message or stay doesn't. A dialog that has given way to
  "This offer has changed" says where the offer now stands, until it's closed and opened afresh.
- An owner can withdraw until their offer is accepted. Withdrawing, turning down and canceling can't
  be undone, and the last two need a reason, which the owner sees.
- Canceling asks how much has been paid out, from $0 to the whole cost, with nothing filled in. That
  can't be corrected. It's in the offer's history, and among the budget's figures once there is any.
  Cancelations from before the app asked count as $0.
- Photos can be added until an offer is withdrawn, turned down or canceled.
- An owner's limits never stop them from agreeing, declining or withdrawing, though with 50 unread
  notes they can't add one. Their offers, edits, photos and messages all count toward the day's 300.
- An owner is mailed a link whenever the office acts on their offer or writes. Officers aren't mailed.
  An owner's note stays on the board until an officer marks it as read, or writes back from a screen
  that shows it.

### Opening days
- The months are calendar months from the opening day.
- An officer moves or clears an opening day at once until it's over, even one that the owner agreed
  to. After that it's a request: the owner is mailed, sees the old and new nights, and agrees or
  declines, and the old day stands meanwhile.
- An agreement has one request at a time, which has to be for another day. An officer can take it
  back, and it lapses when the old months are over, which the history then says. One that has waited
  until its own months are over can still be agreed to, and the agreement is then final at once.
- A day whose months are over is refused with its last night. Any other that's typed, and is before
  today on the officer's device, gets a warning with its first and last night.
- Moving or clearing the day is refused if it would strand any stay, even a past one. While a request
  to clear it waits, the agreement takes no stays.

### Households and stays
- A household's name, phone number and note have the limits that an offer's do: 80, 40 and 2,000
  characters. Two households with one name are told apart by their numbers.
- "Tonight" is the date on the officer's own device.
- Searching by name ignores case and accents, and looks through every household, including the closed.
- A screen is out of date once anything about that household has changed, including its other stays.
  A correction is refused only if the name, size, phone number or note has.
- "Correct the details" changes a size only while the household has no stays, whether it's open or
  closed. A corrected name mails nobody. An owner's list of stays shows it, and earlier entries in
  the history keep the old.
- "Change the size" is for an open household, from tonight or an earlier night. The server refuses
  only a night that hasn't begun in any time zone. The stays take the new size from that night on,
  and one that began earlier becomes two. One that has the size already is left alone, and none are
  joined. It may be given the present size, and if nothing would change, nothing is recorded.
- A stay, or a change of size, is refused for the earliest night that has anything wrong with it. The
  free beds that it names include those that the household already has.
- Changing a stay changes only its nights, and saving the same nights records nothing. To move a
  household, shorten or remove one stay and add another.
- Closing takes effect at once, even if the last night is still to come. It shortens the stay that
  runs past that night and removes any later ones, and reopening doesn't bring them back. Up to
  that night it's found room and placed like an open one, and its stays can be changed or removed.
  A stay that runs later is refused for that, whatever else is wrong with its nights.
- A closing or a change of size that would alter a stay at a final agreement, or at the officer's own
  property, is refused whole, and names that property.
- "Find room" leaves out final agreements, and shows an officer's own property without letting them
  choose it. For a night when the household has a bed, it gives the last night of its unbroken run at
  that agreement, however many stays make it up.
- An owner gets one mail and one entry for each of their offers whose stays a change touches. The
  mail names no household, and the entry gives only the sizes and nights of that offer's own stays.
  Neither says that a household has gone home.
- Tonight's free beds are those that are open and not taken, even if a waiting request keeps them
  from being filled. Beds whose agreed nights are over are in none of tonight's figures.
- The spreadsheet of stays has all of them, past ones included, with the household's phone number.
