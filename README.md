# A Roof for a Room

A hurricane recovery board. Owners of damaged guesthouses and spare apartments offer months of lodging in return for a repair. Officers set the budget and check each estimate, and the board ranks the offers by cost per bed per month and marks those that fit the remaining money. An officer accepts an offer or counters with more months, and the owner agrees or declines. The office can then see how many beds will be open, month by month.

NOTES.md has the rules, and the choices that were made where the brief is silent.

## Starting it

    stet build
    SMTP=log ADMIN_EMAIL=you@example.com ADMIN_PASSWORD=… tmp/main

Open http://127.0.0.1:8080, sign in as that admin, set the budget, and invite officers on the People screen. Owners join by themselves, with a code that's mailed to them. `SMTP=log` prints each mail instead of sending it. The server also starts with no settings, but then nobody can join. Admins give out roles, and can demote or disable each other.

To work on it, use `stet run --watch`, `stet test` and `stet prove`. The first two need Node 22.15 or later, and some tests need Chromium.

## What's proved

For every change that the server can save:
- Accepted repairs, with the money that's held for counters, never exceed the budget. Only an officer sets the budget.
- Only its owner makes an offer, or changes its beds, months, repair, address, phone number or photos.
- Only an officer who isn't the owner checks, accepts or counters an offer. It's accepted only at its checked estimate, and a change to its terms takes the check away, unless that's the owner agreeing to a counter.
- A counter asks for more months, and becomes a deal only by the owner's own act, on just those months.
- A deal's terms and cost stay as they are, unless an officer cancels it.
- No offer is deleted. Each change to one or to the budget adds an entry to the record, and no entry is ever changed. What an entry says is only tested.

For the functions that decide:
- The ranking has each offer that it's given once, in exact order of cost per bed per month, with ties going to the lower offer number. Leaving aside those whose money is already held, it marks just those that fit, in that order, and together they never cost more than the money that it's given. An offer is ranked on its checked estimate and its owner's months. Finding the offers, numbering them in the order that they're made, and passing in the remaining money are only tested.
- A step is refused for money only if the remaining money doesn't cover what it adds, and an owner's yes adds nothing.
- An address, a phone number, a history or a photo is opened only for an officer or the account that it's saved under.

These proofs rest on Stet's store, which runs one change at a time, and on its sign-in.

## What's only tested

- Officers acting at the same moment, screens that are out of date, lost replies, and a server that's killed.
- That an owner is sent nothing of another's offer or of the budget, beyond their own place and mark.
- That a new address takes the check away, and is refused after a deal.
- The figures and lists that the page shows, including the previews in its dialogs, the shelter figures and the spreadsheet.
- Mail, opening days, and the limits on offers, messages and photos.

## Reading the code

- share/ has the types that both sides use, and the ranking.
- src/ is the server. Start with offer.stet for an offer's steps, state.stet and offer_rules.stet for the data and its rules, and access.stet for who may see and do what. The .tests files beside them play several people against the real page.
- site/src/ is the page, which starts in app.stet.

The page uses Stet's look, data_table, dialog, tabs, toasts, uploads, zoomable, relative_time, avatar and icons. It leaves `dialog.confirm` for `dialog.Dialog`, since each decision has a field or live figures. The budget's bar and the chart of beds are drawn by hand, since Stet has no part for charts.

## Putting it online
For a hosting service, run `stet release --verify --target x86_64-linux-gnu` and then `stet deploy docker`, which adds a Dockerfile and out/backup. Ship everything in out/, and give it these settings. `stet doc DEPLOY BACKUPS` has the rest.
- HOST=0.0.0.0 serves other machines, and PORT is 8080 by default. HOSTS lists the names that people call it by, separated by commas, such as notes.example.com or a router's nas.lan or nas.fritz.box. The server refuses any other, apart from an address or a local name such as localhost.
- STET_BEHIND_PROXY=https says that a proxy in front of it handles TLS. With no proxy, as on a local network, set it to `none`. Passwords and cookies then travel unencrypted.
- DATA is the folder that it saves in, which has to be on a disk that lasts. After the first start, set DATA_THERE=1, so that it won't start empty if that disk is missing. Back it up with `out/backup --from FOLDER --to NEW_FOLDER`, and never with cp.
- ADMIN_EMAIL and ADMIN_PASSWORD add an admin. Use an address that's yours, since its mail can reset the password. If no admin can sign in, a new address adds another.
- SMTP is the mail relay's HOST:PORT, and SMTP_LOGIN is user:password@HOST if it needs a login. MAIL_FROM is the sender's address, and SITE_URL is where a mail's links lead.
