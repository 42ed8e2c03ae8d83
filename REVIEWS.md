# Reviews

## January 9, 2027, at 53fc70f
I found three small bugs, and none that loses data, overspends, overfills beds or shows anyone what isn't theirs. Below, Palm Court, Hill House, Joseph and Baptiste are as in the cases of TICKET.md, on April 10, 2027.

### What I tried
- **The built server.** Twelve callers at once made 14,000 calls to place, resize, close and accept, with repeats, while it was killed three times. Beds, nights and money were right afterwards. Also strangers and owners on officers' routes, a ranking with many ties, a mail relay that was down over a restart, and 3,000 stays at one agreement, where no call that I timed took over 50 ms.
- **The page,** in scenes and in Chromium. A colleague's change under the dialogs for stays, households, checks and counters. Lost, late and repeated saves, three time zones, amounts in six languages, odd dates, names and addresses, the spreadsheets, and a phone's width.

### Bugs, worst first
1. **"Find room" gives too early a date for when a household leaves.**
   - Input: change Joseph to 5 from tonight, and under "Find room" choose the night of April 9.
   - Right: Joseph is at Palm Court until April 30, as the screen said before. A change of size doesn't change where a household sleeps, or on which nights.
   - Seen: "Joseph is at Palm Court that night, and until Apr 9, 2027."
   - It happens for tonight too. With Baptiste at Palm Court from April 10 to 15, and again from April 16 to August 31, its screen opens with "until Apr 15, 2027".
2. **An edit form that's overtaken offers to change the phone number, and then won't.**
   - Input: Ann opens Edit on a checked offer and types 4 for Beds. An officer accepts the offer, and her form becomes "Only the phone number can be changed now." She types a new number and saves.
   - Right: the number is saved, as the form says, or she's told that her change to the beds is in the way.
   - Seen: each press gives "You can't do that now. This offer has been accepted." If she had left Beds empty, it's "Terms beds: This is required.", with no such field on the screen. It works only after she cancels and opens the form again.
3. **An owner can have more than 20 offers waiting for a check.**
   - Input: Ann has one checked offer, makes 20 more, and then edits the first one's estimate.
   - Right: at most 20, by NOTES.md. If an edit is meant to be let through, it's that line which is wrong.
   - Seen: the edit is saved, and the board has 21 of hers to check.

### For the owner to decide
The rules allow each of these, and I saw each happen. They could hurt someone.
1. **One wrong opening day can use up an agreement for good.** A 6-month repair accepted on March 1, 2027 had no opening day by January 9, 2028. The officer typed March 5, 2027 for 2028. It was saved with no warning, and the agreement was final at once: the $12,000 stays spent, no night can be given, and nobody can move the day or cancel. Should a day that's already over be confirmed, or one whose months are over be refused?
2. **A household that's closed ahead of time drops off "Who needs beds".** Baptiste had beds to April 12, and was closed with a last night of June 30. It left the list at once, with 79 nights uncovered, and takes no stay unless it's reopened. Should it stay listed until its last night?
3. **A wrong date in "Change the size" rewrites past counts, with no preview.** Joseph became 2 from April 10, 2026, and all its nights since March 1 were then for 2. Closing lists what it will cut. Should this dialog too?
4. **A slip in an earlier stay can't simply be undone.** After Joseph became 5, its stay for 4 was shortened to March 9. Putting back March 10 to April 9 takes a new stay, which counts 5 people on nights that had 4.
5. **A birth can't be recorded where the beds are full.** Joseph can't become 6 tonight, though Palm Court has room, because Hill House is short in May. This is open question 1 in NOTES.md.
6. **A departure can't be recorded truly once the agreement is final.** On September 7, closing Joseph with its real last night of April 20 was refused.
7. **A repair that was paid for can be paid for again with no warning.** One was canceled with all $12,000 paid, and then offered again at the same address. Accept named nothing, as for any canceled offer. Nor does it for "14 Bay Rd" or "14 Bay Róad" beside "14 Bay Road".
8. **A check far above the owner's estimate isn't pointed out.** A $12,000 repair was checked at $120,000. Neither the ranking nor Accept showed the owner's figure, as the ranking does for a lower check.
9. **A household can be placed with an owner who isn't told.** With Ann disabled, Palm Court was still offered, and the dialog said "The owner is mailed." No mail went.

### What's called proved
README.md said more than the claims do about the budget's privacy. In a copy, I had an owner's offer page send every budget that was ever set and the cost of every accepted repair, and `stet prove` still passed. The claim varies only the fund's present totals. The program as committed has no such leak that I could find.

## January 9, 2027, a second review, at bb32282
The code is as it was for the review above, so its three bugs are still there. I looked where it didn't, and found one more small bug. It loses no data and no money.

### What I tried
- **Upgrades.** Data from five earlier releases (d4b06e8, 2f993bf, 15c2e87, 62b0766 and 5f2f364), after a clean stop and after a kill, with offers at every stage, a photo and, in the last, stays. The figures, histories and photos were kept, and waiting decisions went on. Each old release then refused to start on the newer data, and left it usable.
- **Photos.** The limits of 12 MB, 8 to an offer and 500 MB, 14 uploads at once, another owner's offer, SVG and empty files, lost replies, and adding and removing 60 times, which left nothing on the disk.
- **Accounts and mail.** Invitations that were withdrawn, disabled or for a higher role, two admins demoting each other at once, a change of password, and an officer demoted or disabled with a household on the screen. A relay that refused, deferred or hung on one owner held up no other's mail.
- **5,000 offers,** 1,250 of them accepted. None of the eight calls that I timed took over 15 ms.
- **The page.** Typing in a dialog followed by a reload, Back or another offer's dialog. A colleague's change under the dialogs for opening days and canceling, a half-typed date in Chromium, double clicks, the ranking's last page, odd searches and addresses, and the longest text. What an owner was sent had neither the budget nor the cost of another's deal.

I couldn't try the Dockerfile or out/backup, since `stet deploy docker` needs a tool that this machine lacks.

### Bug
1. **Saving an opening day that hasn't changed tells the owner that it has.**
   - Input: an officer opens "Set the opening day" on an accepted offer that has no day, and presses "Save the day" with the field left blank, as its hint allows.
   - Right: nothing has changed, so the owner isn't told that it has. A request for the same day is refused with "That's the opening day already."
   - Seen: the owner is mailed "Offer 1: the opening day has changed", and the history says for good that the officer "cleared the opening day", though there never was one.
   - With a day of April 1 saved again as April 1, the owner gets the same mail, and the history a second entry.

### For the owner to decide
The rules allow each of these, and I saw each happen. They could hurt someone.
1. **Agreeing to clear the opening day lets the office cancel, and the owner isn't told so.** Five months into six, with no stays recorded, Ann was asked to clear the day. Her dialog said that she'd provide the months "from the new opening day", and nothing of canceling. She agreed, and the officer then canceled the $12,000 repair with $0 paid, which had been impossible until her yes. Should the dialog warn her?
2. **A disabled admin can come back by an invitation that they sent earlier.** One invited a second address as an admin, and was then disabled. The link still worked, and that account was an admin. Should disabling someone end their unused invitations?
3. **A disabled owner's offer is recommended like any other.** Olga disabled an owner. Another officer's board still had that owner's offer first and marked "Fits", Accept said nothing, and $9,000 was committed to someone who can't sign in. Should the board show that an owner is disabled?
4. **An officer can't tell which account made an offer.** Two owners joined as "Ann Lee". An offer shows only the name, and People shows email addresses but no offers, so disabling an impostor is a guess.
5. **A household can be recorded twice with no warning.** Joseph was placed, and then recorded again with the same name and phone number. The copy was offered beds for the same nights. Should recording name a likely match, as Accept does for an address?
6. **A wrong photo can be there for good.** An owner can add one to an accepted offer, but nobody can then remove it, even if it's a private picture that was picked by mistake.
