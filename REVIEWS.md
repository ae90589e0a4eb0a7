# Reviews

## January 9, 2027, of fe5a92c

I read the rules and the screens, and drove the built page in Chromium. I tried odd and long names, odd numbers and dates, other languages, double clicks, two tabs, a killed browser, full storage, damaged registers, backups, the previous build, and registers of 1,900 small policies and of 120 with ten years each. Nothing that I timed took over two seconds. I saw no wrong charge or refund, and no issued document that was reworded. I didn't run the gate.

### Bugs

All three are in "As known then", when a fix takes the name of an item that was withdrawn. The money and the documents stay right. Each starts from the examples, on Maya's policy, with March 1, 2027 as today, as the date of every change and as the day shown.

1. **Fixing a name and fixing it back leaves "As known then" giving one item's cover to another.**
   - Add Piano (Instrument, $24,000), which is document 4, and withdraw it. Add Watch (Jewelry, $900). Fix Watch to Piano, and then back to Watch. Set "Then" to document 4.
   - It should show what it did before the two fixes: Watch not covered then, and Piano at $24,000. Document 4 has a piano and no watch, and the ticket says that a name can be fixed back.
   - It shows "Watch: $24,000 (Instrument) then, $900 (Jewelry) now", and Piano has no row or lane. There's no warning, and it's the same after a reload.
2. **Replacing an old add-and-remove with a fix shows the item as two, and says that it wasn't covered.**
   - Add Violoncello (Instrument, $12,000), and then remove Cello, which is document 5. Withdraw both, and fix Cello to Violoncello. Set "Then" to document 5.
   - It should show one row, with Violoncello at $12,000 both then and now, as it does if the removal was entered first. Document 5 covers Violoncello that day, and has no day with both items. The ticket says that a fix never shows one item as two.
   - It shows "Violoncello: Not covered then, $12,000 now" and "Violoncello (another item): $12,000 then, Not covered now", with two lanes.
3. **A fix that's been taken back still splits another item in two.**
   - Add Piano (Instrument, $24,000), which is document 4, and withdraw it. Fix Cello to Piano, and then back to Cello. Add the same Piano again. Set "Then" to document 4.
   - It should show one row, with Piano at $24,000 both then and now, as it does without the two fixes.
   - It shows "Piano: Not covered then" and "Piano (another item): $24,000 then", with two lanes.

### For the owner to decide

README.md names these gaps, or they follow from its rules. I tried each, and each could hurt.

- **A failed save still says "Document 4 issued",** beside the warning. A reload loses that document without asking, though it may have been printed.
- **Two tabs that issue together lose a document,** even on different policies, and both report success. That happened six times out of six. With 120 ten-year policies it also happened 0.3 seconds apart, where README.md says a tenth.
- **One wrong cent in the saved register keeps every policy from loading.** So does text that's cut short.
- **A wrong clock can't be put right.** After one fix with the clock at 2037, a change entered on its own day in 2027 was issued "Mar 1, 2037" and listed as "3,653 days late".
- **Restoring an older backup reuses document numbers.** Maya had two different documents numbered 4.
- **A backdated switch of rates ends at a later switch to older rates,** without a question. A $200 fee from October 1 went back to $100 on January 1.
- **A fix renames every item that ever had the name.** Sell Laptop, add a piece of jewelry as "laptop" by mistake, and fix that to Locket. The list then says that a Locket was removed, and the two can't be given different names by a fix.
- **Altering a name with "Correct…" shows the item as two** in "As known then", as with Ingrid's Piano corrected to Grand piano. So does adding back a sold item from a form that was open while another tab fixed its name.
- **"Gravelbike" is accepted beside "Gravel bike".** The ticket refuses another item's name "whatever the capitals or spaces".
- **An item that's entered again with a typo can't have it fixed** while its first entry could come back. After a cancellation dropped Tomás's Gravel bike and he was reinstated, a new "Gravle bike" couldn't be fixed to "Gravel bike". This is README.md's open question.
- **The previous build shows a fixed item as two,** and titles the fix "Policy opened". In my try it then failed to save, and said so, which kept the fix and lost the document that it had just issued.

## January 9, 2027, of 6d7946b

This looks where the review above didn't, in the same program. In Chromium I tried late changes that come in pairs, withdrawals in either order, printing (dark, superseded, and 105 periods), tables of over 100 rows at three widths, searching and sorting the register, dates and rates typed key by key, names such as "10", "__proto__" and Arabic ones, the Back button, month ends and far time zones, a kill during the first visit, and a second tab after a failed save. I also issued 655 random documents through the forms. Each charged what its preview showed, and each policy's total matched my own day-by-day sum. One policy with 120 items and 120 changes, or with ten years and 210 documents, took at most about two seconds to open or issue on, and a third of a second for each key. I saw no panic and no wrong sum. I didn't run the gate.

Each case starts from the examples, on Maya's policy, with March 1, 2027 as today.

### Bugs

There's one, and it's small. The money and the documents stay right.

1. **"As known then" shows one item as two, if it was withdrawn and entered again with other capitals.** Every change here is dated March 1, which is also the day shown.
   - Add "piano" (Instrument, $24,000), which is document 4, and withdraw it. Add the same as "Piano". Set "Then" to document 4.
   - It should show one row, with $24,000 both then and now, as it does if both are typed "Piano". README.md says that an item is known by its name, whatever its capitals.
   - It shows "Piano: Not covered then, $24,000 now" and "piano: $24,000 then, Not covered now", with two lanes.
   - A fix of capitals does it too, which the ticket rules out. Add "Grand piano", fix it to "Grand Piano", withdraw it, and add "Grand piano" again. That shows two rows, and without the fix it shows one. No fix here takes another item's name, as those in the review above do.

### For the owner to decide

These follow from README.md's rules, or it names them. I tried each, and the first two can leave a customer with the wrong cover and bill.

- **A real change that has to be dropped stays out when the next late report makes it matter again.** Its question has only one answer, "Drop this change", and the second report gets no question or warning.
  - Cancel from June 1. She then reports a gap in cover, so cancel from February 1, which drops the June cancellation, and reinstate from February 15. She's now covered through August, for $589.74 in place of $434.59. The reinstatement can't be entered first.
  - Set the deductible to $1,000 from October 1, which drops January's change to $1,000. Then set it to $250 from November 1. The premium is $736.53, and the same two reports in the other order give $627.50.
  - Remove Laptop from February 1. Then remove it from October 1, and add it again from November 1. It's still covered on March 1.
- **The order of two withdrawals can cost an item its cover.** Cancel from February 1, reinstate from February 5, and add Piano (Instrument, $24,000) from February 10. Withdraw the reinstatement, dropping Piano, and then withdraw the cancellation. That says "as if this had never happened", with no warning, though Piano was dropped only because of it and stays out. The premium is $613.35. Withdrawing the cancellation first keeps Piano, at $789.54.
- **A backdated cancellation sends its refund to an address that she has left.** Enter her call about moving, and then cancel from November 1, dropping the later changes. The document that refunds $703.70 is addressed to 8 Linden Avenue. A canceled policy refuses a move, so that can't be put right.
- **After a failed save, a tab stops following the others, and the backup that it asks for lacks their work.** With storage filled by a damaged register, I entered Maya's call and erased the damaged register, which by itself saved nothing. Tomás's call, entered in a second tab, was saved. The first tab didn't show his document, couldn't save again, and left it out of its backup. After a reload, restoring that backup erased his document, and not restoring it lost hers. The dialog did count the one document.
- **Typing a day outside the policy's years shows some other day's cover.** Type 08/15/2026 in "Day", which is before her policy began. The panel shows full cover, for August 15, 2027. The field has a red border and the heading has the other year, but nothing says that she had no cover, and leaving the field changes it to 2027.
- **A slip in opening a policy is hard to put right.** A first day in 1027 or 2072 is accepted, and can't be corrected. Open a policy for "Ann Smyth" from April 1, and change the name to "Ann Smith" from that day. The register says Smith, but her page and the new schedule still say Smyth.
- **A call is cleared by whatever is issued from its form.** Open Maya's call, and enter a change of name instead. The call goes, though her move was never entered.
- **An edited backup rewrites issued documents.** With "Cello" replaced by "Viola" in the file, document 1 insures a viola. The dialog says only that it "erases 3 documents".
- **Leaving a half-filled new policy loses it without asking,** as on a visit to "Rates" and back.
