# Reviews

## 2027-01-08, at 366ced6

I read the code and its claims, and used the built page in Chromium. I tried odd files, amounts,
dates and names, double clicks at six screen sizes, two tabs, a full storage, a save cut short,
Replace and Undo, printing, and a 1 MB file, where a decision took 5 s. In 700 random steps, the
downloads always added up, every cut had its reason, and no closed list changed. I found no fault in
a proved rule.

Below, the limits are the usual ones, and the columns are
`date,claimant,category,merchant,amount,guests,nights,note`, unless it says otherwise.

### Bugs, worst first

1. **Ditto marks in the notes lose a claim, with no warning.** Load these from a file, or paste them
   with tabs between the cells:

       2026-12-01,Ana Ruiz,Taxi,Cabs,10,,,Client visit
       2026-12-02,Ana Ruiz,Taxi,Cabs,20,,,"
       2026-12-03,Ben Okafor,Taxi,Cabs,40,,,"
       2026-12-04,Cy Dale,Taxi,Cabs,80,,,Airport

   - Right: four claims for $150.00, or a report, since README.md says that unreadable lines are
     reported. A stray quote elsewhere, as in `27" monitor`, is read as text.
   - Seen: the preview says "3 lines for $110.00" and reports nothing. Ben's row becomes #2's note,
     "Approve all" pays the three, and Ben isn't on the repayment list. A note `"Pro model` with a
     later `Monitor 27"` loses that later row, and the one between.

2. **A new claim is skipped as already loaded, though its category differs.** Load
   `2026-12-01,Ana Ruiz,Lunch,Canteen,12,,,`. Add a file with
   `2026-12-01,Ana Ruiz,Dinner,Canteen,12,,,` and `2026-12-02,Ana Ruiz,Taxi,Cabs,20,,,`.
   - Right: both are added, for $44.00 claimed, and the manager judges the two meals. README.md lets
     only the guests differ in a line that's already loaded, and a file with both meals has two.
   - Seen: "This month already has 1 of these", without saying which, and "Add 1 line". The month
     has $32.00 claimed, and the dinner isn't in it.

3. **A meal that was cut for going over says "It's within the limits".** Load
   `2026-12-01,Ana Ruiz,Lunch,Deli,30,,,` and `2026-12-01,Ana Ruiz,Dinner,Luca,70,,,`. Approve #1.
   Trim #2 to $45.00, or take `30` off it, or reject it, and open it again.
   - Right: it still shows "Adds up", with #1. README.md says that a trimmed, part-paid or refused
     claim's own page "still shows the doubts that its full amount would raise".
   - Seen: "No doubts. It's within the limits, and no other claim calls it into question." After the
     trim, that's beside "$25.00 over the $75.00 daily meal limit". The money is right.

### For the owner to decide

Each of these follows README.md or isn't covered by it, and each paid the wrong sum when I tried it.

1. **Should a claim that goes back to the queue remember what was taken off?** Load
   `2026-12-01,Ana Ruiz,Dinner,Luca,70,Ben,,`, and take `22` off for Alcohol. Add
   `2026-12-08,Ben Okafor,Taxi,Cabs,20,,,`. The page says only that "1 claim went back to the queue".
   #1 is then under "No doubts", with no trace of the wine, and "Approve all" repays $70.00. With no
   guest, so does lowering the meal limit to $40 and putting it back.
2. **Should a part of a part-paid bill be flagged when it's handed in again?** Take `22` off
   `2026-12-01,Ana Ruiz,Dinner,Luca,70,,,` and `70` off `2026-12-02,Cy Dale,Kit,Depot,200,,,`, and
   close the month. Load the wine, `2026-12-01,Ana Ruiz,Drinks,Luca,22,,,Wine`, and Cy's rest,
   `2026-12-02,Cy Dale,Kit,Depot,130,,,Corrected`. "Approve all" pays the wine, and Cy's $130 again.
3. **Should a dinner be caught twice when a colleague's name is written another way?** "Approve all"
   pays both `2026-12-01,"Ruiz, Ana",Dinner,Luca,70,Ben Okafor,,` and
   `2026-12-01,"Okafor, Ben",Dinner,Luca,70,Ana Ruiz,,`. It also pays both copies if Ben Okafor lists
   no guests, and Ana lists `Ben O.`, `B. Okafor`, `Okafor` or `Ben Okafor / Cy Dale`.
4. **Should a closed meal's guest be matched, just to find copies?** Approve
   `2026-11-30,Ana Ruiz,Dinner,Luca,70,Dee,,`, close the month, and load
   `2026-11-30,Dee Park,Dinner,Luca,70,,,`. "Approve all" pays the dinner again. Without the closing,
   both are flagged "Claimed twice?". You settled that such guests aren't matched, but README.md's
   example was only of Dee's allowance.
5. **Should the order of dates be remembered?** In a US browser, choose "Day first", load
   `03/12/2026,Ana Ruiz,Taxi,Cabs,40,,,` and approve it. Paste it again. The dialog is back on "Month
   first", so it's offered as a new line on March 12, and "Approve all" pays it a second time.
6. **Should these unquoted commas be reported?** With `nights` just after `amount`, a hotel's
   `412,50` loads as $412.00 for 50 nights, and "Approve all" pays it. With `note` just after
   `guests`, `Cy Dale, Ben Okafor` loses Ben, so his own copy of that dinner is paid too.
7. **Should one person's bill be flagged when it comes again a day later?** "Approve all" pays both
   `2026-12-05,Cy Dale,Kit,Depot,200,,,` and the same line dated December 6. Only a shared meal is
   looked for a day apart.

These limits, which earlier tickets settled, behave as README.md says: `Depot` and `Depot Inc`,
`De Souza` and `DeSouza`, a guest `Ben` among two Bens, euros under `Paid in`, and a reason that
outlasts a lower limit.
