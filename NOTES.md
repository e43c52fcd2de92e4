# Notes

## Open questions for the owner
- Should an ending count when it's run into "Jewellers"? Endings have to be whole words, so "Soni JewellersLtd" is let in beside "Soni Jewellers", and so is "M/s Soni JewellersLtd" beside "Soni Jewellers Ltd".

## Rules that always hold
### Lending and settling
- No parcel is lent that takes a jeweler over their limit, counting what they hold from every rep.
- Nothing is lent to a jeweler who has an overdue parcel.
- Passing stones on is lending, so it's refused if the second jeweler has no room for them or has an overdue parcel.
- When stones are passed on, the settlement and the new parcel are saved together, or neither is.
- A parcel that's passed on is worth exactly what its settlement returned when it was recorded, which leaves out earlier parts.
- Its memo mentions neither the parcel that it came from nor that parcel's jeweler.
- Unless a parcel is voided, what's bought, returned and still out add up to it, and it's settled exactly when nothing is still out. A jeweler holds only what's still out.
- A jeweler starts on the first rung. Settling on time with a purchase, however small, climbs one rung. Settling late drops one, even with a purchase. Returning everything on time does neither. Nobody goes off either end of the ladder.
- However many parts it has, a parcel makes at most one step on the ladder, and none until it's settled. The settlement's day alone decides lateness and its turn, and a purchase in any part counts as its purchase.
- Nobody sets a rung by hand. It's worked out from the history.
- Each rung's limit is higher than the one below it.
- No jeweler is entered twice under one name and city, which would double their limit. No way of spacing or punctuating "Jewellers" or "Jewellery" makes a name new, so long as any title or ending stays a word of its own.
- A parcel is never deleted. Its jeweler, rep, stones, value, day of lending and which parcel it was passed on from never change.
- Every correction to a parcel is kept, with what it did, who made it and why. What a settlement or a part once said is never lost.
- Correcting amounts never changes what a jeweler holds, whether a settlement was on time, or the order of their settlements.
- A settlement or a part is dated from the day of lending to today, and says who recorded it and when. Only a manager dates one before today. A settlement is never dated before one of its parcel's parts.
- Typing one amount never changes another that was typed.
- A part that's struck out counts for nothing in any rule, and can't be corrected or brought back.
- Nobody voids a parcel that has a part.

### Who may see and do what
- **A visitor** sees nothing, and can't join without an invitation. Jewelers don't sign in.
- **A rep** sees every jeweler and parcel, and the ladder. They add jewelers, edit their details, and lend to any of them in their own name. They settle their own parcels and record their parts, and may void one on the day that they lent it.
- **A manager** may also set the ladder, settle, void or record a part of anyone's parcel, move a due date, correct the amounts of a settlement or a part, reopen a settlement, strike out a part, change the name or city of a jeweler who has had a parcel, and invite or disable reps.
- **An admin** may also give out roles.
- Whoever may settle a parcel may pass its returned stones on.
- Nobody joins by an invitation whose known sender could no longer send it. So promoting an invitee beyond what their sender could give is refused, and the admin is told to invite them again with that role.
- A note about a jeweler is seen and changed only by whoever wrote it.

## Other rules that a user would notice
- Amounts are whole rupees, and days are India's.
- A parcel is lent on the day that it's recorded, so older history can't be entered.
- A parcel is on time until midnight in India at the end of its due date.
- A settlement that's given no date is of the day on which it reaches the server.
- A due date is from today to 90 days ahead, so that a mistyped year can't keep a parcel from ever being late. It's never before the day of lending, even if the clock is set back.
- A parcel that's out may have any number of parts, even once it's overdue. It stays out, with its due date, and the settlement is for the rest.
- A part is at least ₹1 and less than what's still out. One for all of it is refused, and points to Settle. It may name its stones, in up to 200 characters. In its dialog, a blank amount is ₹0.
- In settling or correcting amounts, typing Bought fills in Returned only while that's blank or has a figure that the app put there. "Bought it all" and "Returned it all" set both, and their figures count as the app's.
- Settle's dialog offers to pass the returned stones on to another jeweler, who is picked by name and city. The stones start as the parcel's own, and the due date as a week from today. The new parcel is lent today, by whoever records it, and the message afterwards gives its number and jeweler.
- The list to pick from leaves out the jeweler who is settling. It shows up to 100 at a time, and typing a name or a city finds the rest.
- Passing on is refused if the settlement returns ₹0 or is dated before today, or if the second jeweler is the first.
- A parcel that was passed on links to the one that it came from, in its trail. Correcting, reopening or voiding either leaves the other alone, so a parcel that's reopened can be passed on again.
- Settlements count in the order of their dates, and those of one day in the order that they were recorded.
- Amounts are corrected in the settlement or in one part, whether the parcel is out or settled, and have to differ from what's there. That entry keeps its total, its day and who recorded it, so the new amounts count in its own month, and the rung changes only if an on-time purchase appears or vanishes.
- Reopening is for a settlement that didn't happen or has the wrong day. The parts stay, and the next settlement counts as new.
- A part is struck out only while its parcel is out, and its value is then out again.
- A settlement, a part or a correction is refused from a screen that hasn't seen the parcel's latest change.
- A jeweler is ready for a larger parcel when nothing of theirs is overdue, they've settled on time with a purchase and haven't settled late since, and they have room for more than their latest parcel's full value.
- A new ladder recounts each history. So a new top rung goes at once to those who kept climbing at the old top, and removing the top rung also lowers those who once reached it and have dropped since.
- A manager's correction may undo lateness, as when an overdue parcel's due date is moved.
- A jeweler can end up over their limit by dropping a rung, by a lower ladder or by a manager's correction. They keep what they hold, are marked, and get no more until there's room.
- Today's totals of what's out, overdue and due count what's still out. There and on a jeweler's page, a parcel that's partly back shows as "₹10,000 of ₹1,00,000".
- A part counts at once in Bought so far, and in its parcel's bought and returned. Bought this month counts each part and settlement in its own month, and each parcel once.
- A jeweler's city is always given with their name in Today's overdue, due and ready rows, in Lend's dialog and in each row of Parcels.
- On Today, "Mine" means the parcels that you lent, whoever recorded their parts, and the jewelers that you've lent to.
- A dialog for lending, settling, passing on or recording a part stays open, with what was typed, until it's cancelled or its request succeeds, even if its row has gone. If the request is no longer allowed, it says why.
- A note's follow-up shows on its author's Today from its day until it's marked done.
- Two names are the same if only case, spaces, punctuation, bold or wide letters, or the script of their digits tell them apart. "And" may also be written as "&", or left out all through.
- Two business names are also the same if they match without a first "M/s" (with its slash) or "Messrs", without any "Pvt", "Private", "Ltd", "Limited" or "LLP" at the end. These are whole words, so "Soni JewellersLtd" has no ending, and none is left out if nothing would remain.
- In a business name, "Jewellers" is the same as "Jewelers", and "Jewellery" as "Jewelry", whatever spaces, punctuation or hidden characters are in them or beside them. "Jeweller" is another word.
- On Jewelers, cities that differ only in case, spaces or punctuation are one choice in the City filter, and sort together. The choice is labeled with its commonest spelling, less any spaces at its ends, and each row shows its own. There "&" is just punctuation, so "Daman & Diu" and "Daman and Diu" are two choices.
- Names are compared when a jeweler is added or renamed. Matching entries that an earlier release let in all stay, and can be lent to and edited, so long as an edit makes no new match.
- An invitation that hasn't been accepted ends, as if withdrawn, when whoever last sent it is disabled or given a role that couldn't send it. It doesn't come back with them. Those who have joined stay.
- People shows who last invited each person. An invitation from before senders were recorded has none, and stays.
- A phone field shows as typed, on the jeweler's page and in Today's overdue and due rows. It's split at "/", "," and ";", and each part with seven digits or more is a link. That dials the part's first number. Digits are dialed along with a number unless a letter, "/", "," or ";" comes between them. So "ext 12" is left out, but "9820011223 9820044556" dials both as one, and "Mob 1: 9820011223" dials the 1.
- A search of the parcels is refused if it's over 4,000 bytes.
- A jeweler can't be removed from the book.
- A voided parcel counts for nothing, and can't be brought back. It stays on record, so it still takes a manager to rename its jeweler.
- A memo gives the jeweler's city, and lists the parts by day, with what's still out. Only a parcel that's out prints with lines to sign.
- A parcel's trail is in the order recorded, and gives each part as it was first typed. Parts are numbered in that order, and a number isn't used again once its part is struck out.
- A new book has a ladder of five rungs, from ₹1,00,000 to ₹25,00,000. A ladder has 1 to 10 rungs, and no amount is over ₹100 crore.
