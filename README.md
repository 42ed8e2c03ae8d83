# A Roof for a Room

This is a web app for a hurricane recovery office. Owners of damaged guesthouses and spare apartments offer beds for some months if the office pays for a repair. Officers check each estimate, and the app ranks the offers by cost per bed per month and marks those that fit the budget. An officer accepts an offer, or sends a counter that binds the owner only if they agree. Officers then place households in those beds, and each owner sees who is staying with them.

## An example

Build the server and start it. It saves in the folder data/, so begin without one.

    stet build
    SMTP=log ADMIN_EMAIL=admin@example.com ADMIN_PASSWORD=a-long-password tmp/main

1. **Set the budget.** Open http://127.0.0.1:8080 and sign in as that admin, who can do all that an officer can. Under Budget, enter 25000 and press "Save the budget".
2. **Join as an owner.** Open the same address in a private window, and press "Create an account". Enter ann@example.com, a name and a long password, and press Join. `SMTP=log` prints mail instead of sending it, so the code is in the server's terminal, on the line after "Your code to join". It looks like `vkaj-z6ih-nvpz`. Enter it, and press Join again.
3. **Make three offers.** As the owner, use "New offer" for each row below. Any kind, town, phone number and repair will do.

   | Property name | Street address | Estimate | Beds | Months |
   |-|-|-|-|-|
   | Garden Flat | 2 Hill Street | 3000 | 2 | 3 |
   | Palm Court | 14 Bay Road | 12000 | 8 | 6 |
   | Sea View | 7 Shore Lane | 20000 | 20 | 10 |

4. **Check the estimates.** As the admin, go to Board and then "To check". For each offer press Review, "Check the estimate" and "Save the check", which keeps the owner's figure. The Board then shows this ranking. Palm Court is passed over, since Sea View leaves too little for it.

   | | Offer | Per bed per month | Money |
   |-|-|-|-|
   | 1 | Sea View | $100.00 | Fits, and leaves $5,000 |
   | 2 | Palm Court | $250.00 | Doesn't fit, and is $7,000 short |
   | 3 | Garden Flat | $500.00 | Fits, and leaves $2,000 |

5. **Accept an offer.** Press Accept beside Sea View, and then "Accept for $20,000". The Board shows $20,000 accepted and $5,000 remaining.
6. **Open its beds.** Under Shelter, open Sea View. Press "Set the opening day", enter today's date, and press "Save the day".
7. **Place a household.** Under Households, press "Record a household", and save Joseph with 5 people. Under "Find room", press Choose beside Sea View, and then "Save the stay". The stay runs for all ten months. Shelter now shows 20 beds open tonight, 5 taken and 15 free, and the owner sees Joseph on Sea View's page.

In a real office, the admin invites the officers on the People screen. NOTES.md has the full rules.

## What's proved

An *agreement* is an offer that has been accepted. A day is *over* once it's over in every time zone, and an agreement is *final* once its last night is over. `stet prove` shows that these hold for every change that the server can save.

- **Money.** Accepted repairs, the money held for counters and what was paid on canceled repairs never together exceed the budget, which only an officer sets. What was paid is given once, on canceling, and is at most the repair's cost. The app takes the officer's word for it.
- **Offers.** Only its owner makes, edits or withdraws an offer. An officer makes none, and changes the terms of an earlier one of their own only by agreeing to a counter. Editing an offer's terms or address takes its check away, and a photo is removed only while its offer waits for a check. An owner makes at most 300 recorded changes a day, apart from agreeing, declining and withdrawing.
- **Decisions.** Only an officer who isn't the owner checks, accepts, counters, turns down or cancels an offer. It's accepted only at its checked estimate. More months, or a figure below the owner's estimate, bind the owner only once they agree to just that counter. An offer that's withdrawn, turned down or canceled stays so.
- **Agreements.** An agreement's beds, months, repair, address and cost never change, and it's canceled only while it has no opening day. Once that day is over, it moves only by the owner's yes to the day that was asked for. No officer sets or asks for a day whose months are over. A final agreement's nights and stays never change.
- **Stays.** A stay is added, resized or lengthened only at its household's present size, within the agreed nights and any that are being asked for, with beds for everyone, and on nights when the household has no other stay. No change to an offer leaves a stay outside those nights, and a closed household has none after its last night. Only an officer changes a household or a stay, and never a stay at their own property.
- **Sizes.** A change of size holds for all of a household's stays from its first night. It never changes where or when the household sleeps, or how many people are counted on an earlier night.
- **The record.** No offer or household is deleted. Each change to one, or to the budget, adds an entry with the true author and time, and no entry is ever changed. An offer's entry says what happened, with the figures as they then stood, but keeps no old address, phone number or photo. Each change to a stay is in both the household's history and the offer's.

These are proved of the functions that the server uses today, so new code could go around them.

- The officers' ranking has each checked or countered offer once, in exact order of cost per bed per month, and a tie goes to the earlier offer. Going down it, an offer is marked just if it fits the money that's still left. Countered offers are passed over, since their money is held. An owner's own place and mark come from the same ranking.
- A decision is saved only if it names the offer's latest version, and it changes no other offer. It's refused for lack of money only if too little remains, and an owner's answer never is.
- The check on a stay finds the earliest night that's wrong, with a true reason, and finds none if there's none.
- A household is marked as needing beds just if it lacks one on a night ahead, up to any last night that it has. That those are the 30 nights from tonight is only tested.
- Only an officer is sent the board, and only an officer or its owner can open an offer's address, phone number, history or photos.
- In the queries that src/privacy.stet lists, the budget's present totals make no difference to an owner's replies, apart from their own mark. Nor do the households, apart from the name, size and nights of each stay at their own property.

The proofs are about the server, and rest on Stet's store and its sign-in. They limit what can be saved, and don't show that a fair change goes ahead. They say nothing of a call that panics, which saves nothing, or of rows that were saved before a rule was added. Two more rules are checked on every change instead: only an officer sets someone else's name, and an owner has at most 50 notes on the board.

## What's only tested

- Fair moves go ahead, with the figures, dates and words that were typed. Random offers, stays and invitations are played against plain models, which also judge finding room and who needs beds.
- The page shows the right figures, lists, warnings and spreadsheets, and sends the version that a person was looking at. The example above is one of these tests.
- The rules hold when people act at the same moment, a screen is out of date, a reply is lost or the server is killed.
- An owner is sent nothing of what's in another's offer or of earlier budgets, and learns no more of a household from a history, a mail or the reply to a change. That they can't learn what other agreements cost is tested in one case only, and how long a reply takes isn't tested.
- Accounts, roles, invitations, mail and messages work as NOTES.md says, and a history lists no change to a stay that didn't happen.
- The other limits on offers, opening days, messages and photos hold. The 500 MB of photos is left to Stet's store, and isn't tested here.

## Limits

- Amounts are in US dollars. A budget is up to $10,000,000,000, and a repair costs up to $100,000,000, for up to 1,000 beds and 120 months. A household has 1 to 30 people.
- Anyone may join, under any name. An owner with 20 offers waiting for a check can't make another, but can still edit. They can make 300 changes a day, by UTC, and have 10 unread messages on an offer and 50 unread notes in all.
- An offer has up to 8 photos of 12 MB each, and an owner up to 200 photos or 500 MB.
- An opening day is between the day of the agreement and a year from now. **If a repair is late, move that day before it's over.** After that, the office can only ask, and the owner may decline. A day in the past counts its past nights as given.
- test/many_households.py times 2,000 households with 4,000 stays, and the slowest call took about 50 ms here. An offer's page with 2,000 stays took two seconds to draw at a phone's speed. A change of size took half a second for a household with 1,000 stays and seven for 3,650, and other changes wait meanwhile.

### Known bugs
- If an offer is accepted while its owner is changing its terms, their form offers to save just a phone number, and then refuses to. They have to cancel it and open it again.
- Saving an opening day that hasn't changed still mails the owner that it has, and adds to the history.

### Cautions
- **Roles that an admin gave stay after that admin is disabled.** Disabling or demoting someone ends their unused invitations, but not accounts that were already taken up. Invitations from before the app recorded senders also work until their week is up. People doesn't say who invited whom, so look it over afterwards.
- An offer shows only its owner's name, so two owners with one name can't be told apart. A household can be recorded twice with no warning.
- Accept and Counter name other repairs promised at the same address, but compare only letters and digits, ignoring case, so "14 Bay Rd" doesn't match "14 Bay Road". They don't name a canceled repair, even one that was paid for, or point out a check far above the owner's estimate.
- An owner who agrees to clear the opening day isn't told that the office can then cancel.
- A photo can't be removed from an accepted offer, even one that was added by mistake.
- "Change the size" has no preview, so a wrong date rewrites past counts. It's refused whole if any later stay is short of beds, even for a birth.
- Finding room and new stays use the household's present size, even for past nights. A stay of another size can be shortened or removed, but not moved or lengthened, so nights that are cut from it can't be put back at that size.
- Once an agreement is final, a household's earlier departure from it can't be recorded.

## Putting it online

Run `stet release --verify --target x86_64-linux-gnu` and then `stet deploy docker`, which adds a Dockerfile and out/backup. Those two files haven't been tried with this app. Ship everything in out/, and give it these settings. `stet doc DEPLOY BACKUPS` has the rest.

- HOST=0.0.0.0 serves other machines, and PORT is 8080 by default. HOSTS lists the names that people call it by, separated by commas. The server refuses any other, apart from an address or a local name such as localhost.
- STET_BEHIND_PROXY=https says that a proxy in front of it handles TLS. With no proxy, set it to `none`. Passwords and cookies then travel unencrypted.
- DATA is the folder that it saves in, which has to be on a disk that lasts. After the first start, set DATA_THERE=1, so that it won't start empty if that disk is missing.
- ADMIN_EMAIL and ADMIN_PASSWORD add an admin. Use an address that's yours, since its mail can reset the password. If no admin can sign in, a new address adds another.
- SMTP is the mail relay's HOST:PORT, and SMTP_LOGIN is user:password@HOST if it needs a login. MAIL_FROM is the sender's address, and SITE_URL is where a mail's links lead. Without mail, nobody can join or be invited.

Back up with `out/backup --from FOLDER --to NEW_FOLDER`, and never with cp. Do that before each upgrade, since an older release may not read what a newer one saves.

## Working on the code

The server is in src/, the page is in site/src/, and share/ has what both use. AGENTS.md says where each kind of change goes. Use `stet run --watch`, `stet test` and `stet prove`. The first two need Node 22.15 or later, some tests need Chromium, and one script needs Python 3.9.

The page uses Stet's look, data_table, dialog, tabs, toasts, uploads, zoomable, relative_time, avatar and icons. It leaves `dialog.confirm` for `dialog.Dialog`, since each decision has a field or live figures. The budget's bar and the chart of beds are drawn by hand, since Stet has no part for charts.
