# Notes

## Rules that always hold
### Lending
- No parcel is lent that takes a jeweler over their limit, counting what's still out of every rep's parcels, or to a jeweler who has one overdue.
- Passing stones on is a settlement and a loan, which are saved together or not at all. The new parcel is worth exactly what the settlement returned when it was recorded, which leaves out earlier parts. Its memo mentions neither the first parcel nor that parcel's jeweler.
- A parcel is never deleted. Its jeweler, rep, stones, value, day of lending and which parcel it was passed on from never change.
- No jeweler is entered twice under matching names in one city, which would double their limit.

### Settling and correcting
- Unless a parcel is voided, what's bought, returned and still out add up to it, and it's settled exactly when nothing is still out.
- A settlement or a part is dated from the day of lending to today, and says who recorded it and when. A settlement is never dated before one of its parcel's parts.
- Typing one amount never changes another that was typed. So Bought fills in Returned only while that's blank or has the app's own figure, which includes one from "Bought it all" or "Returned it all".
- Every correction is kept, with what it did, who made it and why. What a settlement or a part once said is never lost.
- Correcting amounts changes only how a settlement's or a part's total is split. It never changes that entry's day or who recorded it, what a jeweler holds, whether a settlement was on time, or the order of their settlements.
- A voided parcel, or a part that's struck out, counts for nothing, and can't be corrected or brought back. Nobody voids a parcel that has a part.

### The ladder
- Each rung's limit is higher than the one below it.
- A jeweler starts on the first rung, and only their history moves them. Settling on time with a purchase, however small, climbs one rung. Settling late drops one, even with a purchase. Returning everything on time does neither. Nobody goes off either end of the ladder.
- However many parts it has, a parcel makes at most one step, and none until it's settled. The settlement's day alone decides lateness and its turn, and a purchase in any part counts as its purchase.

### Who may see and do what
- **A visitor** sees nothing, and can't join without an invitation. Jewelers don't sign in.
- **A rep** sees every jeweler and parcel, and the ladder. They add jewelers, edit their details, and lend to any of them in their own name. They settle their own parcels and record their parts, as of today, and may void one on the day that they lent it. Whoever may settle a parcel may pass its returned stones on.
- **A manager** may also set the ladder, and invite or disable reps. They may settle, void or record a part of anyone's parcel, date a settlement or a part before today, move a due date, correct amounts, reopen a settlement and strike out a part. Only they change the name or city of a jeweler who has had a parcel, even a voided one.
- **An admin** may also give out roles.
- Nobody joins by an invitation whose known sender could no longer send it. It ends for good when whoever last sent it is disabled or given a role that couldn't send it. Promoting an invitee beyond what their sender could give is refused, and the admin is told to invite them again with that role.
- A note about a jeweler is seen and changed only by whoever wrote it.

## Other rules that a user would notice
### Jewelers
- Names and cities match if only case, spaces, punctuation, hidden characters, bold or wide letters, or the script of their digits tell them apart, and "and" may be written as "&" or left out all through. In a business name, "Jewellers" is "Jewelers" and "Jewellery" is "Jewelry", however they're spaced or punctuated. Business names also match without a first "M/s" (with its slash) or "Messrs", and without any "Pvt", "Private", "Ltd", "Limited" or "LLP" at the end. Those count only as whole words, and none is left out if nothing would remain.
- A name is refused, on adding or renaming, only if it makes a new match. The refusal names the jeweler who has it, and prefers one who matches once titles and endings are left out.
- In the City filter, cities that differ only in case, spaces or punctuation are one choice, and sort together. The choice is labeled with its commonest spelling, less any spaces at its ends, and each row shows its own.
- A jeweler's city is given with their name in Today's rows of parcels and of ready jewelers, in Lend's dialog, in Parcels and on a memo.
- A phone field shows as typed, on the jeweler's page and in Today's overdue and due rows. It's split at "/", "," and ";", and each piece with seven digits or more is a link that dials its first number.

### Parcels
- Days are India's, so a parcel is on time until midnight there at the end of its due date. A settlement or a part that's given no date is of the day on which it reaches the server.
- A parcel that's out may have any number of parts, even once it's overdue, and the settlement is for the rest. A part is at least ₹1 and less than what's still out, and one for all of it is pointed to Settle. It may name its stones. In its dialog, a blank amount is ₹0.
- Settle's dialog can pass the returned stones on to any other jeweler, who is picked by name and city. The stones start as the parcel's own, and the due date as a week from today. The new parcel is lent today, by whoever records it. The message afterwards gives its number and jeweler, and its trail links to the first. Passing on is refused if the settlement returns ₹0 or is dated before today.
- Settlements count in the order of their dates, and those of one day in the order that they were recorded.
- Amounts are corrected in the settlement or in one part, and have to differ from what's there. The rung changes only if an on-time purchase appears or vanishes.
- Reopening is for a settlement that didn't happen or has the wrong day. The parts stay, and the next settlement counts as new.
- A part is struck out only while its parcel is out, and its value is then out again.
- A due date is never moved to before the day of lending. Moving an overdue parcel's, like any correction, may undo lateness.
- A settlement, a part or a correction is refused from a screen that hasn't seen the parcel's latest change.
- A dialog for lending, settling, passing on or recording a part stays open, with what was typed, until it's cancelled or its request succeeds, even if its row has gone. If the request is no longer allowed, it says why.
- A memo lists the parts by day, with what's still out. Only a parcel that's out prints with lines to sign.
- A trail is in the order recorded, and gives each part and settlement as it was first typed. Parts are numbered in that order, and a number isn't used again once its part is struck out.

### Today, the ladder and People
- A jeweler is ready for a larger parcel when nothing of theirs is overdue, they've settled on time with a purchase and haven't settled late since, and they have room for more than their latest parcel's full value.
- Today's totals of what's out, overdue and due count what's still out. There and on a jeweler's page, a parcel that's partly back shows as "₹10,000 of ₹1,00,000".
- A part counts at once in Bought so far, and in its parcel's bought and returned. Bought this month counts each part and settlement in its own month, and each parcel once.
- On Today, "Mine" means the parcels that you lent, whoever recorded their parts, and the jewelers that you've lent to.
- A note's follow-up shows on its author's Today from its day until it's marked done.
- A new book has a ladder of five rungs, from ₹1,00,000 to ₹25,00,000. A new ladder recounts each history. So a new top rung goes at once to those who kept climbing at the old top, and removing the top rung also lowers those who once reached it and have dropped since.
- People shows who last invited each person, where that's known.
