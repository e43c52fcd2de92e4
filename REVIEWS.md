# Reviews

## 8 January 2027, second review, at 05fd8a2

Two more bugs. I looked where the review below didn't, and found nothing wrong with the amounts, the rungs or who may do what. The code hasn't changed since that review, so its two bugs stand too.

### Bugs, worst first

**1. The app can't be released, so it can't be put online as README.md says.**
- Input: in a fresh clone, follow "Putting it online". Run `stet release --verify --target x86_64-linux-gnu`, and then `stet deploy docker`.
- Right answer: a release in out/, a Dockerfile and out/backup, as README.md says. That backup program is the only way that it gives to back up the book.
- What it did: after about six minutes, the release ended with "FAILED: 7 errors. Nothing was built." The errors are `unproved`, at lines 31, 104, 177, 179, 182, 212 and 213 of src/corrections.stet. The deploy then said "out/ has no release of this program".
- A plain `stet release` fails too, and so does `stet release --no-tests`. `stet build` and `stet prove --thorough` both pass, so the gate doesn't notice.

**2. The City filter splits one city, and leaves out some of its jewelers.**
- Input: add Mehta Gems of "Surat", Bhima of "Surat " and Kothari of "surat". The second ends in a space, as a phone's keyboard leaves after a suggested word, and the form saves that. On Jewelers, open City and tick Surat.
- Right answer: one Surat, with all three. NOTES.md says that names are the same if only case or spaces tell them apart, and the book matches cities that way when it refuses a second entry.
- What it did: it offered "surat", "Surat" and "Surat", the last two looking just alike. Ticking "Surat" listed Mehta Gems alone. A rep can't mend the city of a jeweler who has had a parcel.

### For the owner to decide
I saw each of these. They may be deliberate, but could hurt someone.

1. **Typing Bought replaces a Returned that was typed first.** On a parcel of ₹60,000, Asha types ₹40,000 as returned, and then ₹2,000 as bought, a slip for ₹20,000. Returned becomes ₹58,000, and that's saved. What she typed didn't add up, but she's never told. Should a figure that she typed herself stay?
2. **Namesakes look the same where a rep lends to them.** Zaveri Brothers of Pune and Zaveri Brothers of Kochi had identical rows in "Ready for a larger parcel". Neither those rows, Lend's dialog nor Parcels gives a city, so a parcel can go against the wrong shop's limit. Should they give it?
3. **Settle's dialog can promise a climb that doesn't come.** A jeweler on rung 1 settles one parcel late on 6 March. Meera then settles another, on time and with a purchase, and dates it 5 March. The dialog says "They climb a rung, unless they're at the top", and they stay on rung 1. The rung is as NOTES.md says, since the late one now counts second. Should the dialog allow for later settlements?
4. **Follow-ups that pile up slow Today.** With 200 ms of delay on a plain HTTP connection, Done took 0.3 s with 5 follow-ups due, each about a different jeweler. It took 2 s with about 50, and 5 s with about 100. With about 270 it took 9 to 15 s, and the page said that it "couldn't be brought up to date". Will a rep let that many wait?

### What I tried
- **Shipping and the data:** README.md's release steps, a second server on one folder, a folder reached through a link or replaced while in use, and DATA_THERE with no folder. A random book of 311 parcels from the first release opened with the same Today, jewelers, trails, notes and people, and its sessions and invitation still worked. I couldn't try out/backup, because of bug 1.
- **The page, in Chromium:** two people editing the ladder or one jeweler at once, a rename while someone else lends, and a correction while its parcel is reopened or its due date moves. Half-typed dates, twelve odd amounts, a double click on Done, and typing a note while the last one saves. Searches, the City filter, long text on a phone, and memos printed with 25 parts or in dark mode.
- **Accounts and private notes:** signing out and going Back, the next person at the same device, and a session that ends under an open dialog. A changed password with a second session open, a reset link from before its owner was disabled, and odd addresses to invite.
- **Names:** 27 more pairs, with Indian scripts, accents, look-alike letters and control characters. One more gets past, like those in the first review's bug 1: "Shah Jewellers Ltd" with a soft hyphen inside "Jewellers", beside "Shah Jewellers".

## 8 January 2027, at a2f23d3

Two bugs, both older than passing stones on. I found none in passing on, the amounts, the rungs or who may do what.

### Bugs, worst first

**1. An apostrophe in "Jeweller's" gives one shop a second limit.**
- Input: Asha adds "Soni Jewellers" of Jaipur and lends them ₹1,00,000, their whole limit. It goes overdue. Vikram then adds "M/s Soni Jeweller's" of Jaipur, and lends to that entry.
- Right answer: "Soni Jewellers of Jaipur is already in the book." The names differ only by a first "M/s" and an apostrophe, and README.md says that matching ignores both. Either difference alone is refused, and so is "M/s Soni Gem's" beside "Soni Gems".
- What it did: it added the shop again without a warning, and lent it another ₹1,00,000. So an overdue shop holds ₹2,00,000 against a limit of ₹1,00,000, and the entries can't be merged.
- These pairs are let in too: "Soni Jeweller's" and "Soni Jewellers Pvt. Ltd."; "M/s Soni Jewellers" and "Soni Jeweller's"; "Soni Jewellery" and "M/s SoniJewellery".

**2. A phone link joins other digits to the number, and so dials a wrong one.**
- Input: a jeweler with one of the phone fields below. Open their page.
- Right answer: NOTES.md says that a link "dials the part's first number, and leaves out a label".
- What it did: the field shows as typed, so nothing warns of what its link dials.

| Phone | Should dial | Dials |
|-|-|-|
| `9820011223 & 9820044556` | 9820011223 | 98200112239820044556 |
| `9820011223 9820044556` | 9820011223 | 98200112239820044556 |
| `+91 98200 11223 +91 98200 44556` | +919820011223 | +919820011223919820044556 |
| `Mob 1: 9820011223` | 9820011223 | 19820011223 |
| `Shop No. 4 - 2445 6677` | 24456677 | 424456677 |
| `98200 11223 10am to 6pm` | 9820011223 | 982001122310 |

### For the owner to decide
I saw each of these. They look deliberate, but could hurt someone.

1. **The same stones can be out twice.** Asha passes #1, worth ₹60,000, on to Mehta. Meera reopens #1, and Asha passes it on to Kothari. Today has ₹1,20,000 out in two parcels. Nothing warns either of them, and #1's trail never says that it was passed on, so it doesn't lead to the parcel to void. Should it?
2. **The next jeweler's memo can name the first.** Stones described as "Ovals for Shah's bridal order" are suggested as they are, and are then on Mehta's memo unless the rep edits them. On screen, the link to Shah's parcel is also beside that memo. Should the dialog warn of the name?
3. **A jeweler who is renamed after being picked still gets the stones.** Asha picks "Kothari, Jaipur". Vikram changes that prospect to "Bhima" of Kochi, and Asha presses the button. The parcel goes to Bhima. Should a rename stop her first press, as a change to the parcel does?
4. **Other spellings get a limit of their own,** as README.md says. "Shah Jewellers (P) Ltd", a usual way to write "Pvt. Ltd.", is let in beside "Shah Jewellers". Should it match?

Two gaps that you've already settled are still as NOTES.md says. Four purchases of ₹1 let a rep lend ₹25,00,000 at once, and reopening a settlement left a jeweler holding ₹3,10,000 against a limit of ₹1,00,000.

### What I tried
- **The built server:** a stranger, another rep's parcel, and bad dates, amounts and ladders. Twenty parcels passed into one limit at once, one parcel passed to nine shops at once, and one request repeated across a restart. Eight kills during about 2,900 passes left the total out unchanged. A journal that was cut short stopped the start, with a clear message.
- **An upgrade:** a random book of 342 parcels from the release before passing on opened with the same Today, jewelers, memos and trails.
- **The page:** lost replies and long outages while lending, recording a part and passing on. Cancel, a reload, a restart, midnight and someone else's part while a dialog was open. Amounts with commas or Hindi digits, odd names and identical labels in the picker, 130 more jewelers on a phone, odd addresses and filters, and a trail with parts corrected, struck out and reopened.
- **Accounts:** inviting a taken address or an admin's invitee, disabling or demoting a sender, and a new ADMIN_EMAIL that's an invitee's.
