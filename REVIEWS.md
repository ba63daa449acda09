# Reviews

## 2027-01-09, of b8993f4

I read the rules and the views, and drove the built page in Chromium, where I saw everything below. I tried odd sheets, names and amounts, payouts, correcting and undoing earlier entries, double clicks, two tabs, full storage, whole and cut-off backups, the downloads, the edges of Coming due, a phone's width, and 800 pledges with 800 receipts. Raised always equalled received plus still promised, and I found no fault in Coming due's own rules. I didn't try a tab of an older page.

Each case starts with an empty appeal on 2027-01-09. A promise is due on 2027-01-01, and a receipt is dated 2027-01-05, unless it says otherwise.

### Bugs, worst first

1. **A match that was called new is counted twice, with no warning, when its promise is entered.**
   - Input: Northwind Labs is Ann Lee's employer. Confirm its $500, with the memo "Match for Ann Lee", as the suggested Employer match. Then add its pledge of $500 to match Ann Lee.
   - Right: a warning that $500 from them is counted as new already. README.md promises one "when money from its donor has been called new", and says that a match is new money. The same $500 does get it if it was confirmed as a New gift.
   - Seen: no warning. $1,000 is raised, and Northwind Labs is under To remind for the $500 that it has paid. Nor is there a warning when the pledge is imported or reinstated, or when the match is a payout's item.

2. **One donor's check is suggested, as Clear, for another donor's promise, though it fits his own.**
   - Input: Harry Smith and Larry Smith each promise $1,200 in 12 monthly installments, Harry from 2027-01-01 and Larry from 2026-12-01. $100 comes from "Larry Smith".
   - Right: Larry's promise, or at least Unsure. It has exactly his name and his installment, and the appeal has the two as separate donors.
   - Seen: Harry's promise, with "Clear: The payer and the amount both fit this promise." Once that's confirmed, Larry is under To remind for $200 and isn't thanked, and Thanks says that Harry "Sent $100".

3. **Correcting a donor's name lists them for a reminder while their reopened receipt waits.**
   - Input: Bob Park promises $1,000. Link $300 from Harbor Bank to it by hand, confirm, and reopen the receipt. He's held. Edit the pledge's donor to "Robert Park".
   - Right: he's still held, and the receipt is still beside that promise. README.md says that a reopened receipt stays there "until it has a verdict", and called the hold proved.
   - Seen: he's under To remind for $1,000, and the receipt is a Clear new gift. Confirming that makes $1,300 raised.

4. **A donor is listed for a reminder while a receipt is linked to her promise under her other name.**
   - Input: Ann Lee promises $1,000 and Ann Smith $640. Ties says that Ann Smith is Ann Lee's other name. $640 comes from Harbor Bank. Link it to Ann Smith's promise, without confirming.
   - Right: both promises are held. The page has been told that they're one donor, and SPEC.md says that a donor is never listed while a receipt that might be theirs waits.
   - Seen: Ann Smith is held, and Ann Lee is under To remind for $1,000. It's the same before the link, and after confirming and reopening. A receipt for $1,640, which is all that she owes, holds neither and is a Clear new gift.

5. **After Undo, a link that was made by hand moves to another donor's promise.**
   - Input: $300 from Harbor Bank is waiting. Import pledges from Ann Lee ($1,000) and Bo Park ($700), and link the receipt to Ann's. Undo the import, and import the two rows again with Bo first.
   - Right: the link is to Ann's promise, or is gone. Nobody linked anything to Bo.
   - Seen: the desk has "Bo Park's $700 promise" as "Your call". Bo is held, Ann is under To remind, and Confirm pays Bo's promise. It also happens if Ann's pledge is typed in, linked and confirmed, both are undone, and Bo's is then typed in.

6. **A pledge that's paid "weekly" or "Every month" is imported as one lump.**
   - Input: a sheet of pledges headed `Donor,Amount,First due,How often`, with `Ann Lee,520,2027-01-01,weekly` and `Bo Park,1200,2027-01-01,Every month`.
   - Right: both rows are refused, as one that says "monthly" is. README.md says, "A row that says how often it's paid needs a column of installments."
   - Seen: both come in without a word, and To remind asks for the whole $520 and $1,200.

7. **A verdict takes a minute when one employer has many employees and promised matches.**
   - Input: 400 donors each have a pledge, a tie to Northwind Labs as their employer, and Northwind's promise to match them. Itemize a payout with their 400 gifts and matches, and confirm one.
   - Right: a few seconds. It takes 2.7 s without the ties, and README.md gives 3 s for a larger appeal.
   - Seen: 60 s for each verdict, and 27 s to load the page. With 200 employees a verdict takes 4.4 s, against 0.5 s without the ties. I loaded the ties from a backup, and an officer would have to type them in.

8. **Saving the appeal's name wipes out another tab's goal and currency.**
   - Input: open "Name, goal and currency" in one tab. In a second, save a goal of 5,000 and the currency EUR. In the first, change only the name, and save.
   - Right: the goal and currency stay, or the change is refused, since that form never showed them.
   - Seen: both tabs are back in dollars with no goal, and nothing is said.

9. **A name with a comma becomes two people to thank.**
   - Input: type "John Roy, Jr." in a verdict's Thank field, press Enter, and confirm.
   - Right: one person, as when a name with a comma is picked from that field's list.
   - Seen: Thanks has a card for "John Roy" and another for "Jr.".

### For the owner to decide

These may be deliberate, but each could hurt someone.

**A donor is listed for a reminder, and the receipt is a Clear new gift,** in each of these. Confirming it counts their money twice.

- The bank puts a reference in a service's name. After "HARBOR GIVING PAYOUT 88213" is itemized, "HARBOR GIVING PAYOUT 90477" isn't known for its next payout.
- A service's only payout is put back together. Its next receipt, which had been holding every reminder, then holds none.
- A receipt that was linked by hand, but not confirmed, has its memo corrected. The link is dropped without a word.
- A reopened receipt is itemized, and the report doesn't name the donor whom it was linked to.
- A report hides a donor as "Not shared by donor". That isn't taken for anonymous, and is also listed to be thanked.
- README.md names these already: a service's first payout, a reload during a half-made verdict, and a sum of just some of a donor's promises.

**Imports and totals:**

- A sheet is imported again after Ann Lee's pledge in it was raised from $1,000 to $1,500, with the same date. She has both, $2,500 is raised, and there's no warning. Nor is there one for typing the same pledge in twice.
- A monthly pledge whose Installments cell is blank comes in as one lump. So does one under the headings "Number of installments" and "Schedule". The preview shows no schedule.
- A sheet's Paid and Status columns are passed over, so a pledge that's paid or "Cancelled" is under To remind in full.
- "€500" is read as $500, and a row whose Type is Debit is read as a receipt.
- If a memo opens a quotation mark, and a later row ends in one, the rows up to there vanish into that memo with no warning. It's valid CSV.
- Checks 101 and 102, both $50 from Anonymous on one day, are taken for one if they come in separate sheets. A row that's imported again with a new column for the sender gains nothing, so that donor is still listed. README.md names both rules.

**Suggestions and thanks:**

- Fidelity Charitable is tied to Ann Lee and Bo Park as their advised fund, and both have promises. Its $500 "Recommended by Bo Park" is Clear for Ann's $500 promise. If neither has a promise, both are thanked for Bo's grant.
- An employer's $500 "Match for Cy Wu", who isn't in the appeal, is Clear for its $500 promise to match Bo Park.
- A memo "John Roy Jr" is Likely for John Roy Sr's promise, as README.md says.
- A check from "John and Mary Smith" that pays John's promise thanks only John.
- After a pledge's donor is corrected, Thanks still has the old spelling.
- A report's match for "Anonymous" puts Anonymous on the list to thank.
