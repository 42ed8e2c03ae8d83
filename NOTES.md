# Notes

## Open questions
The brief leaves these open. Each says what the app does today.

1. **Does the marking stop at the first offer that's too dear?** No. It passes over that offer, and
   marks any later one that still fits what's left.
2. **Does an owner's yes to a counter close the deal?** Yes. So a counter holds the repair's money
   until it's answered or taken back, and a yes is never refused for lack of money.
3. **Must officers follow the ranking?** No. They may accept or counter any checked offer that the
   remaining money covers. They're first told which marked offers would no longer fit.
4. **Must an owner agree to a checked estimate that's below their own?** No. The office agrees to
   pay for the stated repair, and the checked estimate is what it sets aside for that. The owner is
   told the figure, and may withdraw until the offer is accepted.
5. **Is an edited offer still "earlier"?** Yes. It keeps its number, which settles ties.

## Rules that must always hold

### Money
- Accepted repairs, with the money that's held for counters, never exceed the budget, even when two
  officers act together. So the budget can't be cut below them.
- Only an officer sets the budget.
- Only an officer puts a checked estimate on an offer, and never on their own.
- An offer is accepted only at its checked estimate: by an officer who isn't its owner, or by its
  owner agreeing to a counter.
- A check is for the offer as it was checked. If the owner changes it, it has to be checked again.

### Owners
- Nobody but its owner makes an offer or changes its beds, months or repair.
- A counter asks for more months than were offered. They bind the owner only after the owner agrees.
- What was accepted isn't changed afterwards. An officer can only cancel it whole.
- Nobody decides on an offer that has changed since they saw it.

### Ranking
- Checked offers are ranked by checked estimate ÷ (beds × months), lowest first, with no rounding.
  A tie goes to the earlier offer.
- Going down the ranking, an offer is marked if it fits the money that the marked offers above it
  leave. The marked offers together never cost more than the remaining money.

### The record
- No offer is ever deleted. Every change to an offer or to the budget is recorded, with who made it
  and when, and the record is never rewritten.

### Who may see and do what
| | Sees | Does |
|-|-|-|
| A visitor | How the scheme works | Joins as an owner, or signs in |
| An owner | Their own offers, with each one's history, its place in the ranking and whether it's marked. Never another's offer, or the budget | Makes, edits and withdraws offers, adds photos, agrees to or declines a counter, and writes to the office |
| An officer | Every offer, the ranking and the budget | Sets the budget, checks estimates, accepts, counters, turns down, cancels, records when beds open, writes to owners, and invites or disables owners |
| An admin | The same as an officer | The same, and gives out roles |

## Other rules
- Officers can't make offers. An owner who becomes an officer is still only the owner of their
  earlier ones, so another officer has to decide those.
