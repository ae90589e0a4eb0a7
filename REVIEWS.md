# Reviews

## January 9, 2027, of fe5a92c

I read the rules and the screens, and drove the built page in Chromium. I tried odd and long names, odd numbers and dates, other languages, double clicks, two tabs, a killed browser, full storage, damaged registers, backups, the previous build, and registers of 1,900 small policies and of 120 with ten years each. Nothing that I timed took over two seconds. I saw no wrong charge or refund, and no issued document that was reworded. I didn't run the gate.

### Bugs

All three are in "As known then", when a fix takes the name of an item that was withdrawn. The money and the documents stay right. Each starts from the examples, on Maya's policy, with March 1, 2027 as today, as the date of every change and as the day shown.

1. **Fixing a name and fixing it back leaves "As known then" giving one item's cover to another.**
   - Add Piano (Instrument, $24,000), which is document 4, and withdraw it. Add Watch (Jewelry, $900). Fix Watch to Piano, and then back to Watch. Set "Then" to document 4.
   - It should show what it did before the two fixes: Watch not covered then, and Piano at $24,000. Document 4 has a piano and no watch, and the ticket says that a name can be fixed back.
   - It shows "Watch: $24,000 (Instrument) then, $900 (Jewelry) now", and Piano has no row or lane. There's no warning, and it's the same after a reload.
2. **Replacing an old add-and-remove with a fix shows the item as two, and says that it wasn't covered.**
   - Add Violoncello (Instrument, $12,000), and then remove Cello, which is document 5. Withdraw both, and fix Cello to Violoncello. Set "Then" to document 5.
   - It should show one row, with Violoncello at $12,000 both then and now, as it does if the removal was entered first. Document 5 covers Violoncello that day, and has no day with both items. The ticket says that a fix never shows one item as two.
   - It shows "Violoncello: Not covered then, $12,000 now" and "Violoncello (another item): $12,000 then, Not covered now", with two lanes.
3. **A fix that's been taken back still splits another item in two.**
   - Add Piano (Instrument, $24,000), which is document 4, and withdraw it. Fix Cello to Piano, and then back to Cello. Add the same Piano again. Set "Then" to document 4.
   - It should show one row, with Piano at $24,000 both then and now, as it does without the two fixes.
   - It shows "Piano: Not covered then" and "Piano (another item): $24,000 then", with two lanes.

### For the owner to decide

README.md names these gaps, or they follow from its rules. I tried each, and each could hurt.

- **A failed save still says "Document 4 issued",** beside the warning. A reload loses that document without asking, though it may have been printed.
- **Two tabs that issue together lose a document,** even on different policies, and both report success. That happened six times out of six. With 120 ten-year policies it also happened 0.3 seconds apart, where README.md says a tenth.
- **One wrong cent in the saved register keeps every policy from loading.** So does text that's cut short.
- **A wrong clock can't be put right.** After one fix with the clock at 2037, a change entered on its own day in 2027 was issued "Mar 1, 2037" and listed as "3,653 days late".
- **Restoring an older backup reuses document numbers.** Maya had two different documents numbered 4.
- **A backdated switch of rates ends at a later switch to older rates,** without a question. A $200 fee from October 1 went back to $100 on January 1.
- **A fix renames every item that ever had the name.** Sell Laptop, add a piece of jewelry as "laptop" by mistake, and fix that to Locket. The list then says that a Locket was removed, and the two can't be given different names by a fix.
- **Altering a name with "Correct…" shows the item as two** in "As known then", as with Ingrid's Piano corrected to Grand piano. So does adding back a sold item from a form that was open while another tab fixed its name.
- **"Gravelbike" is accepted beside "Gravel bike".** The ticket refuses another item's name "whatever the capitals or spaces".
- **An item that's entered again with a typo can't have it fixed** while its first entry could come back. After a cancellation dropped Tomás's Gravel bike and he was reinstated, a new "Gravle bike" couldn't be fixed to "Gravel bike". This is README.md's open question.
- **The previous build shows a fixed item as two,** and titles the fix "Policy opened". In my try it then failed to save, and said so, which kept the fix and lost the document that it had just issued.
