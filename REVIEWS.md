# Reviews

## 8 January 2027, at a2f23d3

Two bugs, both older than passing stones on. I found none in passing on, the amounts, the rungs or who may do what.

### Bugs, worst first

**1. An apostrophe in "Jeweller's" gives one shop a second limit.**
- Input: Asha adds "Soni Jewellers" of Jaipur and lends them ₹1,00,000, their whole limit. It goes overdue. Vikram then adds "M/s Soni Jeweller's" of Jaipur, and lends to that entry.
- Right answer: "Soni Jewellers of Jaipur is already in the book." The names differ only by a first "M/s" and an apostrophe, and README.md says that matching ignores both. Either difference alone is refused, and so is "M/s Soni Gem's" beside "Soni Gems".
- What it did: it added the shop again without a warning, and lent it another ₹1,00,000. So an overdue shop holds ₹2,00,000 against a limit of ₹1,00,000, and the entries can't be merged.
- These pairs are let in too: "Soni Jeweller's" and "Soni Jewellers Pvt. Ltd."; "M/s Soni Jewellers" and "Soni Jeweller's"; "Soni Jewellery" and "M/s SoniJewellery".

**2. A phone link joins other digits to the number, and so dials a wrong one.**
- Input: a jeweler with one of the phone fields below. Open their page.
- Right answer: NOTES.md says that a link "dials the part's first number, and leaves out a label".
- What it did: the field shows as typed, so nothing warns of what its link dials.

| Phone | Should dial | Dials |
|-|-|-|
| `9820011223 & 9820044556` | 9820011223 | 98200112239820044556 |
| `9820011223 9820044556` | 9820011223 | 98200112239820044556 |
| `+91 98200 11223 +91 98200 44556` | +919820011223 | +919820011223919820044556 |
| `Mob 1: 9820011223` | 9820011223 | 19820011223 |
| `Shop No. 4 - 2445 6677` | 24456677 | 424456677 |
| `98200 11223 10am to 6pm` | 9820011223 | 982001122310 |

### For the owner to decide
I saw each of these. They look deliberate, but could hurt someone.

1. **The same stones can be out twice.** Asha passes #1, worth ₹60,000, on to Mehta. Meera reopens #1, and Asha passes it on to Kothari. Today has ₹1,20,000 out in two parcels. Nothing warns either of them, and #1's trail never says that it was passed on, so it doesn't lead to the parcel to void. Should it?
2. **The next jeweler's memo can name the first.** Stones described as "Ovals for Shah's bridal order" are suggested as they are, and are then on Mehta's memo unless the rep edits them. On screen, the link to Shah's parcel is also beside that memo. Should the dialog warn of the name?
3. **A jeweler who is renamed after being picked still gets the stones.** Asha picks "Kothari, Jaipur". Vikram changes that prospect to "Bhima" of Kochi, and Asha presses the button. The parcel goes to Bhima. Should a rename stop her first press, as a change to the parcel does?
4. **Other spellings get a limit of their own,** as README.md says. "Shah Jewellers (P) Ltd", a usual way to write "Pvt. Ltd.", is let in beside "Shah Jewellers". Should it match?

Two gaps that you've already settled are still as NOTES.md says. Four purchases of ₹1 let a rep lend ₹25,00,000 at once, and reopening a settlement left a jeweler holding ₹3,10,000 against a limit of ₹1,00,000.

### What I tried
- **The built server:** a stranger, another rep's parcel, and bad dates, amounts and ladders. Twenty parcels passed into one limit at once, one parcel passed to nine shops at once, and one request repeated across a restart. Eight kills during about 2,900 passes left the total out unchanged. A journal that was cut short stopped the start, with a clear message.
- **An upgrade:** a random book of 342 parcels from the release before passing on opened with the same Today, jewelers, memos and trails.
- **The page:** lost replies and long outages while lending, recording a part and passing on. Cancel, a reload, a restart, midnight and someone else's part while a dialog was open. Amounts with commas or Hindi digits, odd names and identical labels in the picker, 130 more jewelers on a phone, odd addresses and filters, and a trail with parts corrected, struck out and reopened.
- **Accounts:** inviting a taken address or an admin's invitee, disabling or demoting a sender, and a new ADMIN_EMAIL that's an invitee's.
