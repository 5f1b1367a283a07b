# Reviews

## 2027-01-08, at 366ced6

I read the code and its claims, and used the built page in Chromium. I tried odd files, amounts,
dates and names, double clicks at six screen sizes, two tabs, a full storage, a save cut short,
Replace and Undo, printing, and a 1 MB file, where a decision took 5 s. In 700 random steps, the
downloads always added up, every cut had its reason, and no closed list changed. I found no fault in
a proved rule.

Below, the limits are the usual ones, and the columns are
`date,claimant,category,merchant,amount,guests,nights,note`, unless it says otherwise.

### Bugs, worst first

1. **Ditto marks in the notes lose a claim, with no warning.** Load these from a file, or paste them
   with tabs between the cells:

       2026-12-01,Ana Ruiz,Taxi,Cabs,10,,,Client visit
       2026-12-02,Ana Ruiz,Taxi,Cabs,20,,,"
       2026-12-03,Ben Okafor,Taxi,Cabs,40,,,"
       2026-12-04,Cy Dale,Taxi,Cabs,80,,,Airport

   - Right: four claims for $150.00, or a report, since README.md says that unreadable lines are
     reported. A stray quote elsewhere, as in `27" monitor`, is read as text.
   - Seen: the preview says "3 lines for $110.00" and reports nothing. Ben's row becomes #2's note,
     "Approve all" pays the three, and Ben isn't on the repayment list. A note `"Pro model` with a
     later `Monitor 27"` loses that later row, and the one between.

2. **A new claim is skipped as already loaded, though its category differs.** Load
   `2026-12-01,Ana Ruiz,Lunch,Canteen,12,,,`. Add a file with
   `2026-12-01,Ana Ruiz,Dinner,Canteen,12,,,` and `2026-12-02,Ana Ruiz,Taxi,Cabs,20,,,`.
   - Right: both are added, for $44.00 claimed, and the manager judges the two meals. README.md lets
     only the guests differ in a line that's already loaded, and a file with both meals has two.
   - Seen: "This month already has 1 of these", without saying which, and "Add 1 line". The month
     has $32.00 claimed, and the dinner isn't in it.

3. **A meal that was cut for going over says "It's within the limits".** Load
   `2026-12-01,Ana Ruiz,Lunch,Deli,30,,,` and `2026-12-01,Ana Ruiz,Dinner,Luca,70,,,`. Approve #1.
   Trim #2 to $45.00, or take `30` off it, or reject it, and open it again.
   - Right: it still shows "Adds up", with #1. README.md says that a trimmed, part-paid or refused
     claim's own page "still shows the doubts that its full amount would raise".
   - Seen: "No doubts. It's within the limits, and no other claim calls it into question." After the
     trim, that's beside "$25.00 over the $75.00 daily meal limit". The money is right.

### For the owner to decide

Each of these follows README.md or isn't covered by it, and each paid the wrong sum when I tried it.

1. **Should a claim that goes back to the queue remember what was taken off?** Load
   `2026-12-01,Ana Ruiz,Dinner,Luca,70,Ben,,`, and take `22` off for Alcohol. Add
   `2026-12-08,Ben Okafor,Taxi,Cabs,20,,,`. The page says only that "1 claim went back to the queue".
   #1 is then under "No doubts", with no trace of the wine, and "Approve all" repays $70.00. With no
   guest, so does lowering the meal limit to $40 and putting it back.
2. **Should a part of a part-paid bill be flagged when it's handed in again?** Take `22` off
   `2026-12-01,Ana Ruiz,Dinner,Luca,70,,,` and `70` off `2026-12-02,Cy Dale,Kit,Depot,200,,,`, and
   close the month. Load the wine, `2026-12-01,Ana Ruiz,Drinks,Luca,22,,,Wine`, and Cy's rest,
   `2026-12-02,Cy Dale,Kit,Depot,130,,,Corrected`. "Approve all" pays the wine, and Cy's $130 again.
3. **Should a dinner be caught twice when a colleague's name is written another way?** "Approve all"
   pays both `2026-12-01,"Ruiz, Ana",Dinner,Luca,70,Ben Okafor,,` and
   `2026-12-01,"Okafor, Ben",Dinner,Luca,70,Ana Ruiz,,`. It also pays both copies if Ben Okafor lists
   no guests, and Ana lists `Ben O.`, `B. Okafor`, `Okafor` or `Ben Okafor / Cy Dale`.
4. **Should a closed meal's guest be matched, just to find copies?** Approve
   `2026-11-30,Ana Ruiz,Dinner,Luca,70,Dee,,`, close the month, and load
   `2026-11-30,Dee Park,Dinner,Luca,70,,,`. "Approve all" pays the dinner again. Without the closing,
   both are flagged "Claimed twice?". You settled that such guests aren't matched, but README.md's
   example was only of Dee's allowance.
5. **Should the order of dates be remembered?** In a US browser, choose "Day first", load
   `03/12/2026,Ana Ruiz,Taxi,Cabs,40,,,` and approve it. Paste it again. The dialog is back on "Month
   first", so it's offered as a new line on March 12, and "Approve all" pays it a second time.
6. **Should these unquoted commas be reported?** With `nights` just after `amount`, a hotel's
   `412,50` loads as $412.00 for 50 nights, and "Approve all" pays it. With `note` just after
   `guests`, `Cy Dale, Ben Okafor` loses Ben, so his own copy of that dinner is paid too.
7. **Should one person's bill be flagged when it comes again a day later?** "Approve all" pays both
   `2026-12-05,Cy Dale,Kit,Depot,200,,,` and the same line dated December 6. Only a shared meal is
   looked for a day apart.

These limits, which earlier tickets settled, behave as README.md says: `Depot` and `Depot Inc`,
`De Souza` and `DeSouza`, a guest `Ben` among two Bens, euros under `Paid in`, and a reason that
outlasts a lower limit.

## 2027-01-08, a second look, at 9ba9221

The code is the same, so the findings above still stand. I read it, and used the built page in
Chromium where that review hadn't: the guests dialog, browsers in other languages and time zones,
names in other scripts, encodings and line endings, a month that comes in several files, Replace
after a closing, keys inside dialogs, the search and filters, and printing in dark mode. I timed
crowded months, such as 80 diners who all list each other and 1,500 rides with one firm, and no step
took over 3 s. I saw no panic, and no fault in a proved rule. The limits and columns are as above.

### Bugs, worst first

1. **A German, French, Spanish or Dutch browser reads its own dates month first.** In one of those,
   load `03.12.2026,Ana Ruiz,Kit,Depot,400,,,` and `04.12.2026,Ana Ruiz,Kit,Depot,400,,,`, and leave
   the order of dates as it's offered.
   - Right: December 3 and 4, both flagged "Split purchase?", as in a British or Irish browser.
     loader.tests gives the rule: "a date is read in the order that the browser's language writes it".
   - Seen: the dialog starts on "Month first", and the lines load as March 12 and April 12. The
     preview shows those dates, with no warning. "Approve all" pays $800.00 with no reason.

2. **The way that a guest was written renames a later claimant, and his dinner is paid twice.** Load
   the first two of these, and then add the third from a file of its own:

       2026-12-01,Ana Ruiz,Lunch,Deli,30,ben.okafor,,
       2026-12-08,Ana Ruiz,Dinner,Luca,70,Ben,,
       2026-12-08,Ben Okafor,Dinner,Luca,70,,,

   - Right: #2 and #3 are flagged "Claimed twice?", as they are when all three come in one file.
     README.md says that when added lines bring the only claimant whom a guest may be, the guest
     becomes that person.
   - Seen: `Ben` isn't matched, nothing is flagged, and "Approve all" pays $170.00. The repayment list
     and "Totals only" repay `ben.okafor`. A bulleted guest, `- Ben Okafor`, does the same.

3. **"Correct the guests" makes two diners of a name with a comma.** Load
   `2026-12-01,"Ruiz, Ana",Dinner,Luca,210,,,`, type `Hale, Tom` as her guest, and save.
   - Right: two diners and "Trim to $150.00", as when the file has that guest. README.md says that
     what's typed is read as a guests cell is, where a comma doesn't separate if the claimant's own
     name has one.
   - Seen: `Hale` and `Tom` are each a diner. It's flagged "Check the guests", but "Approve" pays
     $210.00 with no reason. If she and `"Okafor, Ben"` each claim that dinner at $70, typing
     `Okafor, Ben` as her guest flags neither, and "Approve all" pays both. Picking him from the list
     after typing that leaves an extra diner, `Okafor`.

### For the owner to decide

Each of these follows README.md or isn't covered by it, and I saw each give the wrong sum.

1. **Should guests count on a claim that isn't a meal?** "Approve all" pays both
   `2026-12-02,Ana Ruiz,Hotel,Inn,180,Ben Okafor,1,` and `2026-12-02,Ben Okafor,Hotel,Inn,180,Ana Ruiz,1,`.
   So it does for a shared taxi, and for a $240 meal under `Cafe`, which is a purchase. The guests are
   dropped on loading, and neither the preview nor the claim shows that there were any.
2. **Should "Refused before" cover the open month too?** Reject
   `2026-12-01,Cy Dale,Other,Gym,60,,,Membership`. Add the same line with the note `Wellbeing`. It's
   under "No doubts", and "Approve all" pays it.
3. **Should a line whose amount was corrected be flagged?** Approve
   `2026-12-01,Cy Dale,Kit,Depot,200,,,Chair`, and add the file again with `210` there. "Approve all"
   pays that too, so the chair costs $410.00. A lunch that's corrected from `21` to `12` does the same.
4. **Should "Replace this month" take back the guests that the replaced file matched?** Close a month
   that carries over `2026-11-30,Ana Ruiz,Dinner,Luca,70,Ben,,`. Load a wrong file,
   `2026-12-03,Ben Stone,Taxi,Cabs,20,,,`, and replace it with `2026-11-30,Ben Okafor,Dinner,Luca,70,,,`.
   Ana's guest is still Ben Stone, who's in no month, and "Approve all" pays the dinner twice. Without
   the wrong file, both are flagged.
5. **Should a refund raise a doubt about its purchase?** Load `2026-12-01,Cy Dale,Kit,Depot,200,,,` with
   `2026-12-03,Cy Dale,Kit,Depot,-200,,,Returned`. The preview says that `-200` isn't an amount above
   zero, and "Approve all" then pays the $200.00. It lists only the first five lines that are left
   out, so a later refund isn't named at all.
6. **Should the preview say when two claimants become one?** `Lê Thị Thúy` and `Lê Thị Thủy` are
   different names that differ only in an accent. With a taxi each, for $10 and $20, Thúy is repaid
   $30.00, and Thủy isn't on the list.
7. **Should a stay with breakfast be a hotel?** `2026-12-01,Cy Dale,Hotel incl. breakfast,Inn,360,,2,`
   is a meal, as the preview says, and so is `Bed and breakfast`. Its nights are dropped, and a stay
   at $180 a night is offered "Trim to $75.00".

Undo stops after 100 steps, though README.md says only that it lasts until a reload.
