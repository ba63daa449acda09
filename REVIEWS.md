# Reviews

## 2027-01-09, of b8993f4

I read the rules and the views, and drove the built page in Chromium, where I saw everything below. I tried odd sheets, names and amounts, payouts, correcting and undoing earlier entries, double clicks, two tabs, full storage, whole and cut-off backups, the downloads, the edges of Coming due, a phone's width, and 800 pledges with 800 receipts. Raised always equalled received plus still promised, and I found no fault in Coming due's own rules. I didn't try a tab of an older page.

Each case starts with an empty appeal on 2027-01-09. A promise is due on 2027-01-01, and a receipt is dated 2027-01-05, unless it says otherwise.

### Bugs, worst first

1. **A match that was called new is counted twice, with no warning, when its promise is entered.**
   - Input: Northwind Labs is Ann Lee's employer. Confirm its $500, with the memo "Match for Ann Lee", as the suggested Employer match. Then add its pledge of $500 to match Ann Lee.
   - Right: a warning that $500 from them is counted as new already. README.md promises one "when money from its donor has been called new", and says that a match is new money. The same $500 does get it if it was confirmed as a New gift.
   - Seen: no warning. $1,000 is raised, and Northwind Labs is under To remind for the $500 that it has paid. Nor is there a warning when the pledge is imported or reinstated, or when the match is a payout's item.

2. **One donor's check is suggested, as Clear, for another donor's promise, though it fits his own.**
   - Input: Harry Smith and Larry Smith each promise $1,200 in 12 monthly installments, Harry from 2027-01-01 and Larry from 2026-12-01. $100 comes from "Larry Smith".
   - Right: Larry's promise, or at least Unsure. It has exactly his name and his installment, and the appeal has the two as separate donors.
   - Seen: Harry's promise, with "Clear: The payer and the amount both fit this promise." Once that's confirmed, Larry is under To remind for $200 and isn't thanked, and Thanks says that Harry "Sent $100".

3. **Correcting a donor's name lists them for a reminder while their reopened receipt waits.**
   - Input: Bob Park promises $1,000. Link $300 from Harbor Bank to it by hand, confirm, and reopen the receipt. He's held. Edit the pledge's donor to "Robert Park".
   - Right: he's still held, and the receipt is still beside that promise. README.md says that a reopened receipt stays there "until it has a verdict", and called the hold proved.
   - Seen: he's under To remind for $1,000, and the receipt is a Clear new gift. Confirming that makes $1,300 raised.

4. **A donor is listed for a reminder while a receipt is linked to her promise under her other name.**
   - Input: Ann Lee promises $1,000 and Ann Smith $640. Ties says that Ann Smith is Ann Lee's other name. $640 comes from Harbor Bank. Link it to Ann Smith's promise, without confirming.
   - Right: both promises are held. The page has been told that they're one donor, and SPEC.md says that a donor is never listed while a receipt that might be theirs waits.
   - Seen: Ann Smith is held, and Ann Lee is under To remind for $1,000. It's the same before the link, and after confirming and reopening. A receipt for $1,640, which is all that she owes, holds neither and is a Clear new gift.

5. **After Undo, a link that was made by hand moves to another donor's promise.**
   - Input: $300 from Harbor Bank is waiting. Import pledges from Ann Lee ($1,000) and Bo Park ($700), and link the receipt to Ann's. Undo the import, and import the two rows again with Bo first.
   - Right: the link is to Ann's promise, or is gone. Nobody linked anything to Bo.
   - Seen: the desk has "Bo Park's $700 promise" as "Your call". Bo is held, Ann is under To remind, and Confirm pays Bo's promise. It also happens if Ann's pledge is typed in, linked and confirmed, both are undone, and Bo's is then typed in.

6. **A pledge that's paid "weekly" or "Every month" is imported as one lump.**
   - Input: a sheet of pledges headed `Donor,Amount,First due,How often`, with `Ann Lee,520,2027-01-01,weekly` and `Bo Park,1200,2027-01-01,Every month`.
   - Right: both rows are refused, as one that says "monthly" is. README.md says, "A row that says how often it's paid needs a column of installments."
   - Seen: both come in without a word, and To remind asks for the whole $520 and $1,200.

7. **A verdict takes a minute when one employer has many employees and promised matches.**
   - Input: 400 donors each have a pledge, a tie to Northwind Labs as their employer, and Northwind's promise to match them. Itemize a payout with their 400 gifts and matches, and confirm one.
   - Right: a few seconds. It takes 2.7 s without the ties, and README.md gives 3 s for a larger appeal.
   - Seen: 60 s for each verdict, and 27 s to load the page. With 200 employees a verdict takes 4.4 s, against 0.5 s without the ties. I loaded the ties from a backup, and an officer would have to type them in.

8. **Saving the appeal's name wipes out another tab's goal and currency.**
   - Input: open "Name, goal and currency" in one tab. In a second, save a goal of 5,000 and the currency EUR. In the first, change only the name, and save.
   - Right: the goal and currency stay, or the change is refused, since that form never showed them.
   - Seen: both tabs are back in dollars with no goal, and nothing is said.

9. **A name with a comma becomes two people to thank.**
   - Input: type "John Roy, Jr." in a verdict's Thank field, press Enter, and confirm.
   - Right: one person, as when a name with a comma is picked from that field's list.
   - Seen: Thanks has a card for "John Roy" and another for "Jr.".

### For the owner to decide

These may be deliberate, but each could hurt someone.

**A donor is listed for a reminder, and the receipt is a Clear new gift,** in each of these. Confirming it counts their money twice.

- The bank puts a reference in a service's name. After "HARBOR GIVING PAYOUT 88213" is itemized, "HARBOR GIVING PAYOUT 90477" isn't known for its next payout.
- A service's only payout is put back together. Its next receipt, which had been holding every reminder, then holds none.
- A receipt that was linked by hand, but not confirmed, has its memo corrected. The link is dropped without a word.
- A reopened receipt is itemized, and the report doesn't name the donor whom it was linked to.
- A report hides a donor as "Not shared by donor". That isn't taken for anonymous, and is also listed to be thanked.
- README.md names these already: a service's first payout, a reload during a half-made verdict, and a sum of just some of a donor's promises.

**Imports and totals:**

- A sheet is imported again after Ann Lee's pledge in it was raised from $1,000 to $1,500, with the same date. She has both, $2,500 is raised, and there's no warning. Nor is there one for typing the same pledge in twice.
- A monthly pledge whose Installments cell is blank comes in as one lump. So does one under the headings "Number of installments" and "Schedule". The preview shows no schedule.
- A sheet's Paid and Status columns are passed over, so a pledge that's paid or "Cancelled" is under To remind in full.
- "€500" is read as $500, and a row whose Type is Debit is read as a receipt.
- If a memo opens a quotation mark, and a later row ends in one, the rows up to there vanish into that memo with no warning. It's valid CSV.
- Checks 101 and 102, both $50 from Anonymous on one day, are taken for one if they come in separate sheets. A row that's imported again with a new column for the sender gains nothing, so that donor is still listed. README.md names both rules.

**Suggestions and thanks:**

- Fidelity Charitable is tied to Ann Lee and Bo Park as their advised fund, and both have promises. Its $500 "Recommended by Bo Park" is Clear for Ann's $500 promise. If neither has a promise, both are thanked for Bo's grant.
- An employer's $500 "Match for Cy Wu", who isn't in the appeal, is Clear for its $500 promise to match Bo Park.
- A memo "John Roy Jr" is Likely for John Roy Sr's promise, as README.md says.
- A check from "John and Mary Smith" that pays John's promise thanks only John.
- After a pledge's donor is corrected, Thanks still has the old spelling.
- A report's match for "Anonymous" puts Anonymous on the list to thank.

## 2027-01-09, again, of 00e874e

The code is the same as above, so I looked where that review didn't, and none of its findings is repeated here. I drove the released page in Chromium, where I saw everything below. Most of the bugs are wrong suggestions that are marked Clear or Likely, so I confirmed those as an officer would.

I tried ordinary memos and cells that have the words that a suggestion looks for, employers who also have promises, donors with several promises or two names, other scripts, look-alike headings, finding a promise by hand, and tabs of two older pages. I found no fault with the keys inside dialogs, menus and fields, control characters and very long names, importing the Receipts download, the largest amounts and dates, five time zones, Undo after Back, or Undo and a second tab while storage is full. A verdict took under 5 s with 4,000 pledges and 10 receipts waiting, or with 1,000 pledges and 300 anonymous receipts. Raised always equalled received plus still promised.

Cases start as above: with an empty appeal on 2027-01-09, promises due on 2027-01-01, and receipts dated 2027-01-05, unless they say otherwise.

### Bugs, worst first

1. **A promised match is counted twice, as Clear, when its memo has the employee's other name.**
   - Input: Northwind Labs promises $500 to match Ann Lee. Ties says that Ann Smith is Ann Lee's other name. Confirm $500 from Ann Smith as a new gift. Northwind Labs sends $500, with the memo "Match for Ann Smith".
   - Right: it pays the promise, and $1,000 is raised. It's the employer's own check for exactly what it promised, and the page has been told that the two are one person. That is the suggestion with no memo, or when a payout's report says the same.
   - Seen: a new match for Ann Smith, marked Clear. $1,500 is raised, and Northwind Labs is under To remind for the $500 that it has paid.

2. **An employer's payment on its own promise is a Clear new match, if an employee has given the same amount.**
   - Input: Northwind Labs promises $5,000 of its own, and is Ann Lee's employer. Confirm $500 from Ann Lee as a new gift. Northwind Labs sends $500, with the memo "First payment on our pledge".
   - Right: it pays the promise, or is at least Unsure. The payer is overdue on a promise, and nothing on the receipt mentions a match or Ann.
   - Seen: a match for Ann Lee, with "Clear: An employer has sent exactly what its employee gave." $6,000 is raised, where it should be $5,500, and Northwind Labs is under To remind for the whole $5,000.

3. **"Plus" or "additional", in a memo or any other column, turns a payment on a pledge into a new gift.**
   - Input: Ann Lee promises $1,200 in 4 quarterly installments from 2027-03-01. Import `Ann Lee,250,2027-01-05,Pledge payment,Business Checking Plus`, under `Payer,Amount,Date,Memo,Account`.
   - Right: $250 toward her promise, as it is when the account is "Business Checking". The name of an account doesn't make money new, and README.md has no such rule.
   - Seen: all of it is a New gift, marked Likely, and $1,450 is raised. It's the same for the memo "Additional payment on my pledge". If she pays monthly from 2027-01-01, then $200 of a $300 check for "January plus February and March" is called new, and she's coming due for February.

4. **An employer's match pays off the employee's own promise, if its memo has the word "payroll".**
   - Input: Ann Lee promises $1,200 in 12 monthly installments, and Northwind Labs is her employer. Confirm her $100 as paying it. Northwind Labs sends $100, with the memo "Matching gift for Ann Lee's payroll giving".
   - Right: a new match, with $1,300 raised and $1,100 still promised, as it is without that word. README.md says that a match "is new money, and pays nothing toward the employee's pledge".
   - Seen: it pays her promise, marked Likely, though her card cautions that a match doesn't. $1,200 is raised, and $1,000 still promised. It's the same for "Match of Ann Lee's payroll deduction".

5. **One employee's payroll deduction is suggested for another's promise.**
   - Input: Northwind Labs employs Ann Lee, who promises $1,200, and Bo Park, who promises $600, each in 12 monthly installments. It sends $100, with the memo "Payroll deduction for Bo Park".
   - Right: Bo's promise, which that pays for two months, or at least Unsure. The memo names only him.
   - Seen: Ann's promise, with "Likely: The memo points to this donor, and the amount fits their promise." Bo is then under To remind for $50, and Ann is thanked in his place.

6. **A donor who pays exactly what's due on two promises is then listed for a reminder.**
   - Input: Ann Lee promises $1,200 and $600, each in 12 monthly installments from 2026-12-01. She sends $300.
   - Right: $200 to one and $100 to the other, which leaves nothing overdue. Both cards say "Exactly what had fallen due on 2 of their promises together", and her check is split that way when she's just one month behind.
   - Seen: all $300 goes to the first, with "Likely: They have a promise open, though it doesn't expect this amount." She's then under To remind for $100.

7. **A donor is listed for a reminder while a receipt that has their whole name waits, if no space follows the name.**
   - Input: 李明 promises $1,000. $300 comes from "李明先生" (Mr. 李明), or from Harbor Bank with the memo "李明的捐款" (李明's donation).
   - Right: he's held. Chinese is written without spaces, and SPEC.md says that a donor is never listed while a receipt that might be theirs waits.
   - Seen: he's under To remind for $1,000, and the receipt is a Clear new gift. It's the same for Ann Lee with a reference such as "ANN LEE2027" or "ANNLEEPLEDGE".

8. **A column headed "Donor #" is taken for the donor's name, though the sheet has a Donor column.**
   - Input: import the pledge `1042,Ann Lee,1000,2027-01-01`, under `Donor #,Donor,Amount,First due`. $300 comes from Ann Lee.
   - Right: the pledge is Ann Lee's. README.md says that a sheet of pledges is read by Donor, and that a report "is read only by the headings that are named above".
   - Seen: the pledge is from "1042", as the preview shows, and her name is lost. Her $300 is a Clear new gift, and "1042" is under To remind. In a payout's report, the same headings put "1042" on the list to thank.

9. **A donor with a noted other name is thanked as two people, and her spouse is missed.**
   - Input: Ann Lee promises $1,000, and Ties says that Ann Smith is her other name. Confirm $1,000 from Ann Smith as suggested.
   - Right: one person to thank. The page has been told that they're one.
   - Seen: "2 people to thank", each with a letter, and Ann Lee's gift is "shared with Ann Smith". Marking one as thanked leaves the other. And if Bo Park is Ann Lee's spouse, he's thanked for a new gift from Ann Lee but not for one from Ann Smith, though README.md says that a tie works "under any other name that's noted for either end".

10. **A donor's thirteenth open promise can't be found to link by hand.**
    - Input: Northwind Labs promises $500 to match each of 12 employees, and then $700 to match Max Dow. That one comes from Harbor Bank as $679, with no memo. Search for it under "Something else?".
    - Right: it can be found and linked, since SPEC.md has the officer link a receipt.
    - Seen: "Northwind Labs" finds only the first 12, with no word that there are more. They all read "Northwind Labs's promise, $500 owed of $500", so they can't be told apart either. "Max Dow" offers only a new match, which would count it twice.

### For the owner to decide

These may be deliberate, but each could hurt someone.

**A donor is listed for a reminder, and the receipt is a Clear new gift,** in each of these:

- The payer is only the bank's word for it, such as "MOBILE DEPOSIT". That isn't taken for anonymous.
- The bank cuts a tied name short, as "BRIGHT HORIZ" for the donor's Bright Horizons Foundation. One word of a donor's own name holds, but this doesn't.
- The bank writes Jörg Bär as "JOERG BAER", or a memo says "From the Lees" for Ann Lee.

**Money that counts twice:**

- Ann Lee's $1,000 check is typed in and pays off her promise, and the statement has it a day later. There's no warning, it's a Clear new gift, and $2,000 is raised.
- A statement has a Status column that says "Matched", as a reconciled one may. A bank's $300 with the memo "Ann Lee pledge payment" is then a Likely employer's match, and once that's confirmed she's listed for it.
- An employer promises $5,000 of matches for nobody in particular. Its $500 "Toward our matching pledge: Ann Lee" is a Clear new match, if she gave $500.

**The wrong promise:**

- Ann Lee and Amy Lee each pay $100 a month, and Amy is a month further behind. $100 from "A LEE" is Clear for Ann.
- "Mrs Smith" and "Smith & Co" are both forms of "Smith Family Foundation". Mrs Smith's $1,000 is Clear for its $1,000 promise.
- Ann Lee is $500 overdue on one promise, and another of hers starts on January 10. Her $450 all goes to the second, and she's listed for the whole $500.
- While "Anonymous" has a promise open, anyone's anonymous $20 is Likely for it, and puts Anonymous on the list to thank.
- The rest of a pledge is written off, and its one payment is then reopened and called new. The donor is listed for a reminder for that amount.

**Imports and thanks:**

- A sheet of pledges has a column "Matching?" that says Yes or No. Ann Lee's pledge comes in as a promise to match "No", and once she pays, "No" is to be thanked. The preview doesn't show it.
- Under `Date,Payer,Amount,Memo`, the row `2027-01-05,Ann Lee,1,250` is read as $1. It's refused only if it has a memo too.
- An employee who has no promise isn't thanked for her "Payroll deduction Ann Lee". Her employer is.
- Typing "Ann Lee" in the Thank field and pressing Enter adds Joann Leeds, if the appeal has her. The search for a match offers only Joann too.
- "Put back on the list" puts back every gift that a person was ever thanked for.

**A tab of an older page** does what README.md says that it may. A save from one that's from before payouts drops the payout and its fees, and neither tab says so. The items stay, but the service's next payout is then a Clear new gift. One from before the safer storage turns into the sample when a newer tab opens, and the appeal is safe in the newer one.
