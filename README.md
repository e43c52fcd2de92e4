# Diamonds Out on Approval

A prospect book for a lab-grown diamond seller's sales team. Reps lend parcels of stones to jewelers, and record how much was bought or returned, all at once or in parts. What a settlement returns can be passed straight on to the next jeweler. A manager sets a ladder of limits, and the app works out each jeweler's rung from their history. It opens on who is overdue and who is ready for a larger parcel.

NOTES.md has the rules, and who may do what.

## Starting it

    stet build
    ADMIN_EMAIL=you@example.com ADMIN_PASSWORD='a long password' SMTP=log tmp/main

Open http://127.0.0.1:8080 and sign in. Set your limits under Ladder, and invite the team under People. `SMTP=log` prints each invitation's link in place of mailing it. The server also starts with no settings, but nobody can sign in until it has been given an admin. Any admin can demote or disable another.

To work on it, use `stet run --watch`, `stet test` and `stet prove`, with Node 22.15 or later. Start reading at src/state.stet for the data and its rules, src/standing.stet for the rungs, and src/access.stet for who may do what. The page is in site/, and share/ has what both sides use.

## Limits

**What can be entered**
- Amounts are whole rupees, up to ₹100 crore. A ladder has 1 to 10 rungs.
- A parcel is lent on the day that it's recorded, so older history can't be entered. Its due date is from today to 90 days ahead.
- A name may have 80 characters for a jeweler, 40 for a city, 20 for a rung and 100 for someone on the team. A contact or a phone field may have 60, stones or a reason 200, and a note 1,000. A search of the parcels is refused if it's over 4,000 bytes.

**Jewelers**
- A jeweler can't be removed, and two entries can't be merged.
- A name that matches another in its city is refused, but matching goes no further than NOTES.md says. "M. S. Shah Jewellers", "Shah Jeweller", "Shah Jewellery", "Shah JewellersLtd", "Shah Jewellers (P) Ltd" and "Shah Jewellers L.L.P." are all let in beside "Shah Jewellers", as is "Bombay" beside "Mumbai". A shop that gets in twice has two limits, and can borrow on one while it's overdue on the other.
- The City filter takes "&" for punctuation, so "Daman & Diu" and "Daman and Diu" are two choices.
- A phone link dials other digits along with a number unless a letter, "/", "," or ";" comes between them. So "ext 12" is left out, but "9820011223 9820044556" is dialed as one number, and "Mob 1: 9820011223" dials the 1.

**Settling and passing on**
- A limit is checked only when a parcel is lent. A late settlement, a new ladder or a manager's correction can leave a jeweler over it. They then keep what they hold, are marked, and get no more until there's room.
- Settle's forecast can be wrong for a backdated settlement. It may promise a climb that a later settlement has already undone. The message afterwards gives the true rung.
- The stones that are suggested for passing on are the first parcel's description, which may name the first jeweler. Edit them, or that name will be on the next jeweler's memo.
- The list of jewelers to pass stones on to shows 100 at a time, and typing finds the rest. A jeweler who is renamed after being picked still gets the stones.
- Nothing keeps a parcel in step with the one that it was passed on from. Correcting, reopening or voiding either leaves the other alone, so reopening the first counts the same stones as out twice.

**Speed and space**
- Many waiting follow-ups slow Today. Over a slow connection, marking one done took about 2 seconds with 50 waiting, and 5 seconds with 100.
- The lists read every parcel, so they slow as the book grows. With 1,000 jewelers and 10,000 parcels, each took under a tenth of a second. Nothing limits how much one account can add.
- The disk that a parcel takes grows with the square of its parts. One with 3,000 parts took over 3 GB.

## What's proved

These hold for every change that the server can make. They're also checked on every save.

- No parcel is lent that takes a jeweler over their limit, counting what's still out of every rep's parcels, or to a jeweler who has one overdue. That includes one that's passed on.
- When stones are passed on, the settlement and the new parcel are saved together. Both are dated that day, and the new parcel goes to a different jeweler. It's worth exactly what the settlement returned when it was recorded.
- A parcel is never deleted. Its jeweler, rep, stones, value and day of lending never change, and nor does which parcel it was passed on from.
- A due date is never set in the past, or more than 90 days ahead.
- A settlement is never dated in the future. It says who recorded it and when, and counts after the jeweler's earlier ones of that day, even if the clock has been set back. While it stands, only its amounts can change.
- A part is only added to a parcel that's out, which stays out with its due date. It's dated from the day of lending to today, and says who recorded it and when. While it stands, only the split between its bought and returned can change. It's only struck out while its parcel is out.
- A rep can only settle their own parcels or record their parts, as of today, and only void what they lent today. Only a manager can move a due date, correct or reopen a settlement, correct or strike out a part, set the ladder, or rename a jeweler who has had a parcel.
- Apart from a settlement or a new part, every edit to a parcel is kept as a correction, which says exactly what was done, by whom and when. A voided parcel never comes back, and a settlement or a part that's corrected or undone stays on record.
- No jeweler is given a name and city that match another's, unless the two matched already.
- Nobody can record an invitation as sent by someone else.
- Only its author can change or delete a note.

These are proved of every parcel, and the saved type can't hold anything else.

- Unless it's voided, what's bought, returned and still out add up to its value, and it's settled exactly when nothing is still out.
- Its settlement isn't dated before any of its parts.
- If it's voided, it has no parts.

These are proved of lending, recording a part, settling, passing on and each kind of correction.

- A request that keeps the rules in NOTES.md isn't refused, unless its jeweler, parcel or part isn't in the book, the parcel has changed since it was shown, or it would change nothing.
- Each saves what the page sent, and changes no other parcel.
- Passing on moves all that was still out to the new parcel, less what was bought. It's refused if nothing is returned.
- Recording a part takes just its total off what's still out, and striking it out puts just that back. Correcting one changes neither what's still out, the due date nor any settlement.
- Correcting a settlement's amounts doesn't change whether it was on time, or its place among the jeweler's settlements. The parcel stays settled, and makes the same step on the ladder, unless an on-time purchase appears or vanishes.

These are proved of a jeweler's rung, of Today and of the lists of notes.

- A jeweler's rung is where their settlements lead from the first rung, taken in order of date and then of recording. An on-time purchase climbs one, a late settlement drops one, a full return on time does neither, and nobody goes off the ladder.
- However many parts it has, a parcel counts on the ladder once when it's settled, and not before. The settlement's day decides whether it's late, and a purchase in any part counts as its purchase.
- Each rung above the first takes an on-time purchase of its own, and no settlement but a late one costs a rung.
- Today lists every overdue parcel and no other, and every jeweler who is ready for more and no other, for the team or for one rep. It gives an overdue parcel's jeweler, city, value, what's still out and days overdue, and a ready jeweler's rung and room, as the book has them.
- A rep's lists of notes have only their own, and miss none that's about that jeweler or due a follow-up.

### Where the proofs stop

- They take Stet's store and sign-in on trust, including that a change is saved whole or not at all. They say nothing of a request that panics, which saves nothing.
- The rules about changes don't look at rows that an earlier release saved.
- Which day it is in India is only tested.
- Which names match is only tested too. The rules hold for each entry in the book, so a shop that gets in under two names has two limits, and can borrow on one while it's overdue on the other.
- The limit is proved only at the moment of lending. A late settlement, a new ladder or a manager's correction can leave a jeweler over it. A new ladder or a correction can also change a rung that they'd earned.
- Once stones are passed on, nothing keeps the two parcels in step. Correcting the first doesn't change the second's value, and reopening the first counts the same stones as out twice.
- The proofs end at the server's reply, and don't cover the page.

## What's checked on every save

- A ladder's limits rise. The saved type can't hold anything else.
- Only a manager can set someone else's name.
- No invitation is left waiting whose known sender could no longer send it. This is checked on managers' and admins' saves, since only they can invite, disable or give a role. It reads every invitation, which added 9 ms with 5,000 of them.

## What's only tested

- The totals, the order of each list, that Today lists nothing twice, the other lists, a parcel's memo and trail, and the chart. They're compared with figures worked out by hand.
- That it all works together. Random runs of lending, recording parts, settling, passing on and correcting are compared with a book kept by hand, in src/paper_book.tests.
- That a parcel's parts never share a number, which is what keeps one that's struck out from being corrected or struck out again.
- That a fair change to a jeweler, a note or the ladder is accepted, who may invite people and give out roles, and that each invitation's sender is recorded.
- That a dialog stays open when its row goes, and which numbers a phone field dials.
- That the memo of a parcel that was passed on mentions neither the first parcel nor its jeweler.
- That typing one amount never changes another that was typed, that each row and Lend's dialog show the right city, and the City filter.
- The list of jewelers in Settle's dialog, and the message afterwards.
- That Today, Parcels and the dialogs for lending and settling fit a phone, that a printed memo leaves out the trail and any message, and that People lines up. These five tests need a layout, so only `stet test --browser` runs them.
- That a visitor sees nothing, and that no reply tells anyone else what a note says, or that it was written. The compiler also checks that just one function can open a note.
- Two people acting at once, lost replies, crashes and restarts.
- That a backup is whole, and has the book as it was at one moment. slow/put_online.py follows "Putting it online" in a fresh clone, and starts the server on backups that were taken while it was lending. It takes minutes, so the gate doesn't run it. Nothing builds the Dockerfile's image.
- A book of 1,000 jewelers and 10,000 parcels, on the built server. Its lists took under a tenth of a second each. They read every parcel, so they'll slow as the book grows, and each screen that's in view reruns its own every 2 seconds.
- One lot passed through 500 shops of that book, which took about 2 ms each time.
- A parcel with 500 parts, on the built server. Each change logs its whole parcel, so the log grows with the square of one parcel's parts. By hand, 3,000 parts with the longest stones took about 20 ms each at the end, and over 3 GB of disk.
- That no query is slowed by a very long text. Nothing limits how many jewelers, parcels, parts or notes one account can add.

## Stet's parts

The page uses Stet's look, data tables, dialogs, menus, tabs, toasts and icons, and its combobox to pick the jeweler that stones are passed on to. The short lists on Today, a jeweler's open parcels, a memo's parts and People are the look's lists and not data tables, since they have one order and no columns. Nothing else needs a combobox, since lending starts from a jeweler's own row or page, and a parcel's few parts fit a plain select. The rung chart is drawn by hand, as there's no part for charts.

## Putting it online
Stet's pages are experimental. After changing a saved type, run `stet accept` and commit what it writes. Take a backup before an upgrade, since an earlier release may refuse what a later one has saved.

Run `stet release --verify --target x86_64-linux-gnu`, which takes several minutes. It writes the server to out/main, and the backup program to out/backup. Without Stet's extra tools it ends with "passed, but not verified": the proofs and tests have passed, but the machine code wasn't compared with the source.

Ship everything in out/. For a hosting service, the Dockerfile packs that folder into an image. It sets HOST, saves in /data, and runs as the user nobody, who has to own the disk that you mount there. Give the server these settings.
- HOST=0.0.0.0 serves other machines, and PORT is 8080 by default. HOSTS lists the names that people call it by, separated by commas, such as notes.example.com or a router's nas.lan or nas.fritz.box. The server refuses any other, apart from an address or a local name such as localhost.
- STET_BEHIND_PROXY=https says that a proxy in front of it handles TLS. With no proxy, as on a local network, set it to `none`. Passwords and cookies then travel unencrypted.
- DATA is the folder that it saves in, which has to be on a disk that lasts. After the first start, set DATA_THERE=1, so that it won't start empty if that disk is missing.
- ADMIN_EMAIL and ADMIN_PASSWORD add an admin. Use an address that's yours, since its mail can reset the password. If no admin can sign in, a new address adds another.
- SMTP is the mail relay's HOST:PORT, and SMTP_LOGIN is user:password@HOST if it needs a login. MAIL_FROM is the sender's address, and SITE_URL is where a mail's links lead.

Back up the DATA folder with `out/backup --from FOLDER --to NEW_FOLDER`, and never with cp. The server may be running. The backup needs a moment in which nothing is saved, and fails after 60 tries if there's none. Keep the new folder on another machine, and keep it private, since it has everyone's notes and sessions. The server's log says that it knows of no backup, even when you've made one.

To restore a backup, stop the server, and start it with DATA set to a copy of that folder. Accounts go back with the book, so disable again anyone who has left since, and have people change any password that they'd changed.
