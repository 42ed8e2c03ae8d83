# A Roof for a Room

A hurricane recovery board. Owners of damaged guesthouses and spare apartments offer months of lodging in return for a repair. Officers set the budget and check each estimate, and the board ranks the offers by cost per bed per month and marks those that fit the remaining money. An officer accepts an offer or counters with more months, and the owner agrees or declines. An offer that's checked below its owner's estimate always needs a counter. The office can then see how many beds will be open, month by month.

Officers then place households in those beds. The Households screen opens on those who lack a bed in the next 30 nights. A household's own screen finds it room, changes its stays or its size, and closes it when it goes home. Up to its last night, a closed household is still listed, found room and placed, but "Change the size" is refused. Shelter shows the beds that are taken and free tonight, and downloads the stays. An owner sees the name, size and nights of each household at their property, and is mailed when a stay changes.

When a household grows or shrinks, "Change the size" gives its stays the new size from tonight or an earlier night, and a stay that began before then becomes two. It's refused whole if one of those stays would be short of beds, is final or is at the officer's own property. Each stay keeps its own size, but **finding room and new stays use the household's present size, even for past nights.** A stay of any other size can be shortened or removed, but not given more nights.

**If a repair is late, the office must move its opening day in time, or get the owner's yes.** Once that day is over in every time zone, moving or clearing it is only a request, which the owner may decline. Either is refused while a stay would fall outside the new nights.

**An opening day can't be set or asked for if its last night is already over in every time zone,** and the refusal names that night. For any other day before today, the dialog shows the first and last night, and warns that the past nights will count as given. A request that's already waiting can still be agreed to.

Before accepting or countering, an officer is told of any other repair that's promised at the same address. Only letters and digits are compared, ignoring case, so **other spellings aren't caught**: "14, bay road." matches "14 Bay Road", but "14 Bay Rd" doesn't.

If an owner is disabled, officers are told so in the ranking, on the offer's page, under "Find room", and in the dialogs that accept, counter or change a stay. They may still go ahead.

NOTES.md has the rules, and the choices that were made where the brief is silent.

## Starting it

    stet build
    SMTP=log ADMIN_EMAIL=you@example.com ADMIN_PASSWORD=… tmp/main

Open http://127.0.0.1:8080, sign in as that admin, set the budget, and invite officers on the People screen. Owners join by themselves, with a code that's mailed to them. `SMTP=log` prints each mail instead of sending it. The server also starts with no settings, but then nobody can join. Admins give out roles, and can demote or disable each other.

Disabling someone, or lowering their role, ends their unused invitations for good, and those addresses can be invited again. An invitation belongs to whoever sent it last. **Afterwards, check People for two things that stay:** accounts that were already taken up from their invitations, and invitations that were sent before the app recorded senders, which work until they run out, a week after they were sent. People doesn't say who invited whom, so disable or delete any that you don't recognize.

To work on it, use `stet run --watch`, `stet test` and `stet prove`. The first two need Node 22.15 or later, some tests need Chromium, and one script needs Python 3.9.

## What's proved

An offer's *terms* are its property's name, kind and area, and its repair, estimate, beds and months. A *deal*, or agreement, is an offer that has been accepted. A day or a night is *over* once it's over in every time zone.

For every change that the server can save to an offer or the budget:
- Accepted repairs, the money that's held for counters and what was paid on canceled repairs never together exceed the budget. Only an officer sets the budget.
- What was paid is given once, on canceling, and is at most the repair's cost. The app takes the officer's word for it.
- Only its owner makes an offer, or changes its terms, address, phone number or photos.
- An officer makes no offers. If they made one as an owner, they can't change its terms or address, except by agreeing to a counter.
- A new offer gets a higher number than every earlier one.
- Only an officer who isn't the owner checks, accepts or counters an offer, and it's accepted only at its checked estimate.
- Editing an offer's terms or address takes its check away, and only its owner can take a check away.
- A counter asks for more months, or for the same months at a figure below the owner's estimate. It becomes a deal only when the owner agrees, on just those months and that figure.
- No new deal is below its owner's estimate, unless the owner agreed to a counter at that figure.
- A deal's terms, address and cost never change. It can be canceled only while it has no opening day. Once its last night is over, the deal is final and never changes.
- Once a deal's opening day is over, its nights change only when its owner agrees, and to just the day that an officer asked for. A deal has one such request at a time.
- No officer sets or asks for an opening day whose last night is already over. An owner's yes to a request that has waited isn't held to that.
- Only its owner withdraws an offer or declines a counter. Only an officer who isn't the owner takes back a counter, turns an offer down or cancels it, and the last two need a reason.
- An offer that's withdrawn, turned down or canceled stays so, with the same terms and address.
- A photo is removed only from an offer that's waiting for a check.
- An owner makes at most 300 recorded changes in a day, apart from agreeing, declining and withdrawing.
- No offer is deleted. Each change to an offer, its contact details, its photos or the budget adds an entry to its history, and no entry is ever changed. The entry has the true author and time, says what happened, and has the figures as they then stood. It doesn't keep an old address or phone number, or a photo that was removed.

For every change that the server can save to a household or a stay:
- A stay is added, resized or given more nights only if the agreement has beds for everyone on each of those nights, and the household has no other stay on any of them.
- A stay is within the agreed nights, and within those that a waiting request asks for. No change to an offer leaves one outside them.
- A stay is for one household, and has that household's present size whenever it's added, resized or given more nights.
- Only "Change the size" changes the size of a stay, or of a household that has stays. The household's history then gives both sizes and the first night, and all of its stays have the new size from that night on.
- A change of size never changes where a household sleeps, or on which nights, and touches no other household's stay.
- A change of size never changes how many people are counted on an earlier night.
- A closed household has no stay after its last night.
- Only an officer changes a household. Only an officer who isn't its owner changes an agreement's stays, and not once it's final.
- No household is deleted. Each change to one adds an entry to its history, with the true author and time, and no entry is ever changed.
- Each change to a stay is in both the household's history and the offer's, with its old and new nights or sizes. The offer's history gives the stay's own size.

For a stay that doesn't fit:
- The check finds the earliest night that's outside the agreed or requested nights, short of beds or in another stay, with a reason that's true of that night. If there's no such night, it finds none. Wording the refusal, and using that check to find room, are only tested.

For "Who needs beds":
- A household is marked as needing beds just if it has no stay on one of the nights ahead, up to any last night that it has. The night that's named is one of those. That the nights ahead are the 30 from tonight, that the earliest is named, and that the list has just the marked households are only tested.

For decisions on an offer:
- Each decision names a version of the offer, and is saved only if that's still the latest. What's saved is then just that decision, and no other offer changes. This is proved of the function that every decision uses today, and wouldn't cover new code that went around it.
- An offer gets a new version whenever its terms, status or address change, or a photo is removed.
- A decision is refused for lack of money only if the remaining money doesn't cover it. An owner's answer never is.

For the ranking that an officer is sent:
- It has every checked or countered offer once, and no other, on its checked estimate and its owner's beds and months.
- It's in exact order of cost per bed per month. A tie goes to the offer that was made first, however it has been edited since.
- Going down the ranking, an offer is marked just if it fits the money that's still left. That starts at the budget, less what's accepted, held or paid, so the marked offers together never cost more. Countered offers are passed over, since their money is already held.
- An owner's own place and mark come from that same ranking.

For what's private:
- Only an officer is sent the board. Only an officer or its owner can open an offer's address, phone number, history or photos.
- The running totals of the budget, and of what's accepted, held or paid, make no difference to what an owner can look up, apart from their own mark. That they can't learn the budget from its history is only tested. That they can't learn what's spent from other people's deals is neither proved nor tested.
- The saved households and stays make no difference to what an owner can look up, apart from the list of stays on their own offer. That gives just each stay's name, size and nights. That the offer's history and the mail tell them no more is only tested.
- Those last two cover the queries that src/privacy.stet lists. Today that's every one that an owner can call and that reads the offers, the money or the households. They don't cover the reply to a change, or how long a reply takes.

Where all of these stop:
- They're about the server. What the page shows and sends, including which version a person was looking at, is only tested.
- They limit what can be saved. That a fair change goes ahead, with the very figures, dates and words that were typed, is only tested. So are the details in a household's history, and that an entry lists no change to a stay that didn't happen.
- They rest on Stet's store, which runs one change at a time, and on its sign-in. They say nothing of a call that panics, which saves nothing.
- A rule doesn't judge what was saved before it was added. But a new release won't start unless the money's totals and the offers' numbers are right.

## What's checked as it runs

- Only an officer can set someone else's name.
- A note is added to the board only if its owner then has at most 50 there.

## What's only tested

- That a fair move goes ahead, and that each route takes the step that it's named for. Random moves are played against both the server and a plain model.
- That a stay which fits is saved, that an owner's yes goes ahead whatever the stays, and that closing frees just the later nights. Random placements and changes of size are played against a model that goes night by night, which also judges finding room, who needs beds and the beds that are taken.
- That a change of size which fits is saved, divides a stay only at its first night, joins none and leaves alone those that have the size. That it's refused for a night after tonight or a closed household, records nothing if nothing would change, and tells just the owners whose stays change, once for each offer.
- People acting at the same moment, screens and edit forms that are out of date, lost replies, and a server that's killed.
- That an owner is sent nothing of what's in another's offer, and nothing of the budget by a mutation. The access test prints "Not tested" for board/overview, since an owner gets nothing from it to compare. That they get nothing is proved. It also says that it didn't try every search of the households, none of which an owner may make.
- The figures and lists that the page shows, including the previews in its dialogs, the end of a household's unbroken run, the shelter figures and the spreadsheets.
- That Accept and Counter name the other repairs at an address, even when two officers act together.
- That each entry in a history is shown as the owner's or the office's, and that a dialog says where its offer has gone.
- That disabling or demoting someone ends just their unused invitations, even one that's being sent or taken up. Random invitations and changes of role are played against a plain model.
- That officers are told which owners are disabled, and that no dialog says that such an owner is mailed.
- That an owner's note reaches the board, and stays until an officer has been shown it.
- Accounts and roles, mail, the warning for a past opening day, and the other limits on opening days, offers, messages and photos.

test/many_households.py times the built server with 2,000 households and 4,000 stays. No call took over 50 ms here, including disabling an officer with 2,000 unused invitations, and a change of size for a household with 200 stays. That last grows with the square of their number: by hand, 1,000 stays took half a second, and 3,650 took seven, while other changes waited. An offer's page has its whole history, so with all 2,000 at one agreement it took two seconds to draw at a phone's speed.

The limit of 500 MB on one owner's photos is left to Stet's store, and isn't tested here.

## Reading the code

- share/ has the types that both sides use, and the ranking.
- src/ is the server. Start with offer.stet for an offer's steps, lodging.stet, stays.stet and resizing.stet for placing households, state.stet for the data and its rules, and access.stet for who may see and do what. The files that end in _rules.stet judge that code, and are written apart from it. The .tests files beside them play several people against the real page.
- site/src/ is the page, which starts in app.stet.

The page uses Stet's look, data_table, dialog, tabs, toasts, uploads, zoomable, relative_time, avatar and icons. It leaves `dialog.confirm` for `dialog.Dialog`, since each decision has a field or live figures. The budget's bar and the chart of beds are drawn by hand, since Stet has no part for charts.

## Putting it online
For a hosting service, run `stet release --verify --target x86_64-linux-gnu` and then `stet deploy docker`, which adds a Dockerfile and out/backup. Ship everything in out/, and give it these settings. `stet doc DEPLOY BACKUPS` has the rest.
- HOST=0.0.0.0 serves other machines, and PORT is 8080 by default. HOSTS lists the names that people call it by, separated by commas, such as notes.example.com or a router's nas.lan or nas.fritz.box. The server refuses any other, apart from an address or a local name such as localhost.
- STET_BEHIND_PROXY=https says that a proxy in front of it handles TLS. With no proxy, as on a local network, set it to `none`. Passwords and cookies then travel unencrypted.
- DATA is the folder that it saves in, which has to be on a disk that lasts. After the first start, set DATA_THERE=1, so that it won't start empty if that disk is missing. Back it up with `out/backup --from FOLDER --to NEW_FOLDER`, and never with cp.
- Back up before deploying over a release that doesn't record who sent each invitation. Its data opens, but that release can't read what this one saves.
- ADMIN_EMAIL and ADMIN_PASSWORD add an admin. Use an address that's yours, since its mail can reset the password. If no admin can sign in, a new address adds another.
- SMTP is the mail relay's HOST:PORT, and SMTP_LOGIN is user:password@HOST if it needs a login. MAIL_FROM is the sender's address, and SITE_URL is where a mail's links lead.
