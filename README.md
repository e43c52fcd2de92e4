# Diamonds Out on Approval

This is a prospect book for the sales team of a lab-grown diamond seller. Reps lend parcels of stones to jewelers, and record how much of each was bought or returned. A manager sets a ladder of limits on the value that a jeweler may hold. A jeweler climbs a rung by settling on time with a purchase, and drops one by settling late. The first screen, Today, shows who is overdue and who is ready for a larger parcel.

## Trying it

You need Stet, and Node 22.15 or later. Build the server and start it. It keeps the book in the folder data/.

    stet build
    ADMIN_EMAIL=you@example.com ADMIN_PASSWORD='a long password' SMTP=log tmp/main

1. Open http://127.0.0.1:8080, and sign in with that address and password.
2. Go to **Jewelers**, and press **Add a jeweler**. Enter `Shah Jewellers` as the business name and `Jaipur` as the city, and press **Add to the book**. Their page opens. They're on the first rung, First look, with a limit of ₹1,00,000.
3. Press **Lend a parcel**. Enter `Six ovals` as the stones and `60000` as the value, leave the due date at a week from today, and press **Lend the parcel**. They now hold ₹60,000, and there's room to lend them ₹40,000.
4. Press **Settle** beside the parcel, and enter `20000` as bought. The app fills in 40000 as returned. Press **Record the settlement**, and it says "Shah Jewellers climbs to Trial, with a limit of ₹2,50,000."
5. Go to **Today**. Shah Jewellers is under "Ready for a larger parcel", with "Up to ₹2,50,000" and "Last had ₹60,000". Out on approval is ₹0, and Bought this month is ₹20,000.

If only some of a parcel comes back, use **Record a part**. Settle's dialog can also pass the returned stones straight on to another jeweler. A parcel's own page has its memo to print, the trail of what has happened to it, and a **Correct** menu for mistakes.

Set your own limits under **Ladder**, and invite the team under **People**. `SMTP=log` prints each invitation's link in place of mailing it. Nobody can sign in until the server has been given an admin, and any admin can demote or disable another. NOTES.md has the full rules, and says who may do what.

## Limits

**What can be entered**
- Amounts are whole rupees, up to ₹100 crore. A ladder has 1 to 10 rungs.
- A parcel is lent on the day that it's recorded, so older history can't be entered. Its due date is from today to 90 days ahead.
- A name may have 80 characters for a jeweler, 40 for a city, 20 for a rung and 100 for someone on the team. A contact or a phone field may have 60, stones or a reason 200, and a note 1,000. A search of the parcels is refused if it's over 4,000 bytes.

**Jewelers**
- A jeweler can't be removed, and two entries can't be merged.
- A name that matches another in its city is refused, but matching goes no further than NOTES.md says. "M. S. Shah Jewellers", "Shah Jeweller", "Shah Jewellery", "Shah JewellersLtd", "Shah Jewellers (P) Ltd" and "Shah Jewellers L.L.P." are all let in beside "Shah Jewellers", as is "Bombay" beside "Mumbai". A shop that gets in twice has two limits, and can borrow on one while it's overdue on the other.
- The City filter takes "&" for punctuation, so "Daman & Diu" and "Daman and Diu" are two choices.
- A phone link dials other digits along with a number unless a letter, "/", "," or ";" comes between them. So "ext 12" is left out, but "9820011223 9820044556" is dialed as one number, and "Mob 1: 9820011223" dials the 1.

**Settling and passing on**
- A limit is checked only when a parcel is lent. A late settlement, a new ladder or a manager's correction can leave a jeweler over it. They then keep what they hold, are marked, and get no more until there's room.
- Settle's forecast can be wrong for a backdated settlement. It may promise a climb that a later settlement has already undone. The message afterwards gives the true rung.
- The stones that are suggested for passing on are the first parcel's description, which may name the first jeweler. Edit them, or that name will be on the next jeweler's memo.
- The list of jewelers to pass stones on to shows 100 at a time, and typing finds the rest. A jeweler who is renamed after being picked still gets the stones.
- Nothing keeps a parcel in step with the one that it was passed on from. Correcting, reopening or voiding either leaves the other alone, so reopening the first counts the same stones as out twice.

**Speed and space**
- Many waiting follow-ups slow Today. Over a slow connection, marking one done took about 2 seconds with 50 waiting, and 5 seconds with 100.
- The lists read every parcel, so they slow as the book grows. With 1,000 jewelers and 10,000 parcels, each took under a tenth of a second. Nothing limits how much one account can add.
- The disk that a parcel takes grows with the square of its parts. One with 3,000 parts took over 3 GB.

## What's proved

These rules are proved for every change that the server can make, and are also checked on every save.

- **Lending.** No parcel is lent that takes a jeweler over their limit, counting what's still out from every rep, or to a jeweler who has one overdue. A due date is never set in the past, or more than 90 days ahead. Stones that are passed on go to another jeweler, are saved together with their settlement, and are worth just what it returned.
- **Amounts.** Unless a parcel is voided, what's bought, returned and still out add up to its value, and it's settled exactly when nothing is still out. A voided parcel has no parts.
- **Dates.** A settlement or a part is dated from the day of lending to today, and says who recorded it and when. A settlement is never dated before one of its parcel's parts, and counts after the jeweler's earlier ones of that day.
- **The record.** A parcel is never deleted, and what was lent, when, by whom and to whom never changes. Every edit but a settlement or a new part is kept as a correction, which says what was done, by whom and when. What a settlement or a part once said stays on record, and a voided parcel never comes back.
- **Who may do what.** A rep can only settle or record a part of their own parcels, as of today, and void what they lent today. Only a manager can make any other correction, set the ladder, or rename a jeweler who has had a parcel. Only its author can change a note, and nobody can invite in another's name.
- **Names.** No jeweler is given a name and city that match another's, unless the two matched already.

These are proved of the server's answers.

- **Requests.** A request to lend, settle, record a part, pass on or correct is accepted if it keeps the rules, unless what it's about isn't in the book, the parcel has changed since it was shown, or it would change nothing. It saves the amounts and dates that were sent, and changes no other parcel. Correcting amounts changes neither what's still out nor whether a settlement was late.
- **Rungs.** A jeweler's rung is where their settlements lead from the first rung, in order of date and then of recording. Each settled parcel counts once, however many parts it has. Each rung above the first takes an on-time purchase of its own, and no settlement but a late one costs a rung.
- **Today.** It lists every overdue parcel and every jeweler who is ready for more, and no others. It gives an overdue parcel's jeweler, what's still out and days overdue, and a ready jeweler's rung and room, as the book has them.
- **Notes.** A rep's lists of notes have only their own, and miss none that belongs there.

The proofs end at the server's reply, so they don't cover the page. They take Stet's store and sign-in on trust, including that a change is saved whole or not at all. They say nothing of a request that panics, which saves nothing, and the rules about changes don't look at rows that an earlier release saved.

Three more rules aren't proved, but are checked on every save that could break them. A ladder's limits rise, only a manager sets someone else's name, and no invitation is left waiting whose known sender could no longer send it.

## What's only tested

- **Two things that the proofs rely on** are only tested: which day it is in India, and which names match.
- **The page** is tested by using it, and comparing what it shows with figures worked out by hand. That covers the totals, the order of the lists, the memo, the trail, the dialogs and the example above. Five tests of layout and printing only run under `stet test --browser`.
- **The rules working together** are tested by comparing random runs of business with a book kept by hand. Those runs also check a parcel's trail, and the numbering of its parts.
- **Accounts and privacy** are tested for who may invite people and give roles, that a visitor sees nothing, and that no reply gives away someone else's note. So is accepting a fair change to a jeweler, a note or the ladder.
- **Failures** are simulated, including two people acting at once, lost replies, crashes and restarts.
- **Size** is tested on the built server, with 10,000 parcels, 500 parts of one parcel, one lot passed through 500 shops, and very long texts.
- **Releasing and backing up** are tested by slow/put_online.py, which follows "Putting it online" in a fresh clone. It takes minutes, so `stet test` doesn't run it. Nothing builds the Dockerfile's image.

## Working on it

Use `stet run --watch`, `stet test` and `stet prove`. The server is in src/, the page is in site/, and share/ has what both use. AGENTS.md says where to start reading.

The page uses Stet's look, data tables, dialogs, menus, tabs, toasts and icons, and its combobox to pick the jeweler that stones are passed on to. The short lists on Today, a jeweler's open parcels, a memo's parts and People are the look's lists and not data tables, since they have one order and no columns. Nothing else needs a combobox, since lending starts from a jeweler's own row or page, and a parcel's few parts fit a plain select. The rung chart is drawn by hand, as there's no part for charts.

## Putting it online
Stet's pages are experimental. After changing a saved type, run `stet accept` and commit what it writes. Take a backup before an upgrade, since an earlier release may refuse what a later one has saved.

Run `stet release --verify --target x86_64-linux-gnu`, which takes several minutes. It writes the server to out/main, and the backup program to out/backup. Without Stet's extra tools it ends with "passed, but not verified": the proofs and tests have passed, but the machine code wasn't compared with the source.

Ship everything in out/. For a hosting service, the Dockerfile packs that folder into an image. It sets HOST, saves in /data, and runs as the user nobody, who has to own the disk that you mount there. Give the server these settings.
- HOST=0.0.0.0 serves other machines, and PORT is 8080 by default. HOSTS lists the names that people call it by, separated by commas, such as notes.example.com or a router's nas.lan or nas.fritz.box. The server refuses any other, apart from an address or a local name such as localhost.
- STET_BEHIND_PROXY=https says that a proxy in front of it handles TLS. With no proxy, as on a local network, set it to `none`. Passwords and cookies then travel unencrypted.
- DATA is the folder that it saves in, which has to be on a disk that lasts. After the first start, set DATA_THERE=1, so that it won't start empty if that disk is missing.
- ADMIN_EMAIL and ADMIN_PASSWORD add an admin. Use an address that's yours, since its mail can reset the password. If no admin can sign in, a new address adds another.
- SMTP is the mail relay's HOST:PORT, and SMTP_LOGIN is user:password@HOST if it needs a login. MAIL_FROM is the sender's address, and SITE_URL is where a mail's links lead.

Back up the DATA folder with `out/backup --from FOLDER --to NEW_FOLDER`, and never with cp. The server may be running. The backup needs a moment in which nothing is saved, and fails after 60 tries if there's none. Keep the new folder on another machine, and keep it private, since it has everyone's notes and sessions. The server's log says that it knows of no backup, even when you've made one.

To restore a backup, stop the server, and start it with DATA set to a copy of that folder. Accounts go back with the book, so disable again anyone who has left since, and have people change any password that they'd changed.
