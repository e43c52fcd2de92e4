# Diamonds Out on Approval

A prospect book for a lab-grown diamond seller's sales team. Reps lend parcels of stones to jewelers, and record how much was bought or returned. A manager sets a ladder of limits, and the app works out each jeweler's rung from their history. It opens on who is overdue and who is ready for a larger parcel.

NOTES.md has the rules, who may do what, and the questions that the brief left open.

## Starting it

    stet build
    ADMIN_EMAIL=you@example.com ADMIN_PASSWORD='a long password' SMTP=log tmp/main

Open http://127.0.0.1:8080 and sign in. Set your limits under Ladder, and invite the team under People. `SMTP=log` prints each invitation's link in place of mailing it. The server also starts with no settings, but nobody can sign in until it has been given an admin. Any admin can demote or disable another.

To work on it, use `stet run --watch`, `stet test` and `stet prove`, with Node 22.15 or later. Start reading at src/state.stet for the data and its rules, src/standing.stet for the rungs, and src/access.stet for who may do what. The page is in site/, and share/ has what both sides use.

## What's proved

These hold for every change that the server can make, taking Stet's store on trust.

- No parcel is lent that takes a jeweler over their limit, counting every rep's parcels, or to a jeweler who has one overdue.
- A parcel is never deleted, and its jeweler, rep, stones, value and day of lending never change.
- A rep can only settle their own parcels, as of today, and only void what they lent today. Only a manager can move a due date, reopen a settlement, set the ladder, or rename a jeweler who has had a parcel.
- Any edit to a parcel but settling it adds a correction in its author's name, and keeps the earlier ones.

These are proved of the functions that work out a rung.

- An on-time settlement with a purchase climbs one rung, a late one drops one, and a full return on time does neither. Settlements count in date order, and nobody goes off the ladder.
- Nobody is above the first rung who hasn't bought something on time.

## What's checked on every save

- Bought and returned add up to the parcel, and a ladder's limits rise. The saved types can't hold anything else.
- No two jewelers have the same name and city, ignoring case, spaces and ordinary punctuation. A different spelling gets past that.

## What's only tested

- That a parcel which fits is accepted, and that a settlement or a correction saves what was typed.
- Which day it is in India, the order of one day's settlements, and that a jeweler's rung is the one that their last settlement left them on.
- Who is ready for more, and the page's totals, lists and chart, which are compared with figures worked out by hand.
- That a visitor sees nothing, and that only its author can read or change a note. The compiler also checks that just one function can open a note.
- Two people acting at once, screens that are out of date, lost replies, crashes and restarts.
- A book of 1,000 jewelers and 10,000 parcels, on the built server. Its lists took under a tenth of a second each. They read every parcel, so they'll slow as the book grows.

## Stet's parts

The page uses Stet's look, data tables, dialogs, menus, tabs, toasts and icons. The short lists on Today, a jeweler's open parcels and People are the look's lists and not data tables, since they have one order and no columns. There's no combobox, since lending starts from a jeweler's own row or page. The rung chart is drawn by hand, as there's no part for charts.

## Putting it online
Stet's pages are experimental. After changing a saved type, run `stet accept` and commit what it writes.

For a hosting service, run `stet release --verify --target x86_64-linux-gnu` and then `stet deploy docker`, which adds a Dockerfile and out/backup. Ship everything in out/, and give it these settings. `stet doc DEPLOY BACKUPS` has the rest.
- HOST=0.0.0.0 serves other machines, and PORT is 8080 by default. HOSTS lists the names that people call it by, separated by commas, such as notes.example.com or a router's nas.lan or nas.fritz.box. The server refuses any other, apart from an address or a local name such as localhost.
- STET_BEHIND_PROXY=https says that a proxy in front of it handles TLS. With no proxy, as on a local network, set it to `none`. Passwords and cookies then travel unencrypted.
- DATA is the folder that it saves in, which has to be on a disk that lasts. After the first start, set DATA_THERE=1, so that it won't start empty if that disk is missing. Back it up with `out/backup --from FOLDER --to NEW_FOLDER`, and never with cp.
- ADMIN_EMAIL and ADMIN_PASSWORD add an admin. Use an address that's yours, since its mail can reset the password. If no admin can sign in, a new address adds another.
- SMTP is the mail relay's HOST:PORT, and SMTP_LOGIN is user:password@HOST if it needs a login. MAIL_FROM is the sender's address, and SITE_URL is where a mail's links lead.
