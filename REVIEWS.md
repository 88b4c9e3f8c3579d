# Reviews

The delivery form's bug has since been fixed, and the owner has answered the five questions. NOTES.md has today's rules.

## 2027-01-08, after corrections were added

**No bug was found that would hurt a user.** There are some gaps for the owner to decide, and two small mismatches with NOTES.md.

### What was tried
- About 1,300 random histories on the built server, with deliveries, corrections, undos, lowerings, releases and pickups. Half also had drops and crossing off. Slips always agreed with runs, and no copy was made or lost. In the half with fixed orders, no newer follower was left served first.
- Corrections and counter calls from a reader and a visitor, six releases or corrections at once, odd titles, and data that the previous version saved.
- 1,000 readers, 60 series and 2,160 deliveries, with a kill and a restart. Entering or correcting 999 copies took 0.4 s, as did releasing 396. The slowest reply that was timed was the counter's list, at 0.9 s.
- On the page: a correction while a reader's question or the counter was open, an undo during a lowering, releasing 250 copies, and pressing again after a long outage, which didn't enter the delivery twice.

### For the owner to decide
Ann, Bo and Cy follow from #1, in that order. Each of these was seen, and the worst come first.

1. **Should the clerk be told that a last call's mail wasn't sent?** With the relay down, the page says "ann has 7 days to collect". Eight days later her copy can be released for good, and the counter doesn't show that she was never mailed.
2. **Should a correction be refused for what people did because of the wrong number?** #2 is entered as #12, and Ann picks hers up. Each of these then blocks correcting it to #2, so the real #12 would still pass her over:
   - Ann sees #2 listed as missing, has it at home, and crosses it off. Only she can take that back.
   - The wanted list asks for #2, so a reprint is entered, and gives her a second. It has to be undone first.
   - There was 1 copy for the shelf, and Di has since followed from #1. Lowering the count by 1 gets past this, but the refusal doesn't say so. Entering that copy as #2 "From the shelf" makes it worse, since it goes to Ann.
   - Another copy was entered as #12 too, and Bo picked it up. Each delivery blocks the other's correction, until Bo's copy is put back and its delivery undone.
3. **Should a leaver block the correction of a delivery that the previous version saved?** If Bo has dropped the series, or Cy's account was disabled after her pickup, it's refused for "no order for that issue". Only that reader can mend it, by following again. The ticket asks for saved deliveries to be correctable.
4. **Should the clerk be told of orders that began from the wrong number?** While the series is "up to #12", Di is offered #13 as her first issue, and takes it. After the correction to #2 her order is still from #13, so it skips #3 to #12, and nobody is told.
5. **Should passing on a copy under the wrong number be final for the right one?** Ann marks "#12" as unwanted, it's released, and it's then corrected to #2. She can never be given #2, though she was only warned about #12. The ticket's third case comes close to asking for this.

### Where NOTES.md says more than the program does
- It says that a correction is refused if a newer follower "has been given" the old number since. Ann gets the mistyped #12, and Bo gets the real one and passes it on to the shelf. The correction then goes ahead, which seems fair.
- It says that invisible characters don't make a title different. A clerk could add a second Night Ferry with a control character (U+0001) or a blank Braille cell (U+2800) in it. Zero-width and unusual spaces were refused.

## 2027-01-08, a second review, of what the first left out

**One bug was found, in the delivery form.** The first review's questions are still open.

### Bug: a delivery form that's put back has a different issue number
If a clerk leaves a filled-in form and comes back, it has their title and count, but the issue may have changed, even if they typed it. Sending it then sets aside copies of an issue that never came. This was seen in Chromium, on the built server.

Ann, Bo and Cy follow Night Ferry from #1, and 3 copies each of #1 and #2 have been entered.

1. Under Deliveries, Sam types the title Night Ferry, the issue 3 (which is also suggested) and 3 copies.
2. Sam clicks Counter to serve someone. Meanwhile another clerk enters that box, as 3 copies of #3.
3. Sam goes Back, and clicks "Sort into folders".

**The right answer:** the form still says #3, and warns that "This issue was already entered", as it does if Sam never leaves. An empty form would do too. NOTES.md says that the issue is only suggested "until the clerk types one", and that "a suggestion doesn't move when someone else enters a delivery".

**What it did:** the form said Night Ferry, **#4**, 3 copies, and "Just enough, with none for the shelf". There was no warning or notice. The click saved a delivery of #4, and Ann's folder showed it as waiting. Unless that's noticed and undone, the real #4 passes over all three readers.

These change the number too:
- The same steps, with the suggested 3 left alone. Or with the Deliveries link in place of Back, when the page says "What you had typed here has been put back" beside the #4.
- The same steps, with 7 typed. The form comes back with #4, though a notice does quote the "7".
- With one clerk. Sam fills in the form for #3, opens Wanted, and enters the box by the link under "Next issues". "Enter another" then brings back the first form, as 3 copies of #4.
- With one clerk, and nothing saved meanwhile. Sam opens the form for Night Ferry, types the issue 3, changes the title to Saga, which has had no deliveries, and types 3 copies. After Counter and Back, it's Saga **#1**, with no notice, and is saved as that.

### What else was tried, and held
- **Leaving a screen partway:** Back and reloads at the counter and in a new order, Back with a question open, and one order edited in two tabs. Also lost, late and doubled presses for an undo or a release, and a clerk who is demoted or disabled with a folder open.
- **Odd input:** issue numbers such as 1.5, 1,000, #12 and full-width digits, and bad page numbers and issues in the address.
- **Accounts:** two owners demoting each other at once (40 times), following series while being disabled (15 times), joining with an invited or taken address, and restarting with ADMIN_EMAIL set to a reader or a disabled owner. The HTML that the server draws for a reader or a visitor had none of the owner's folder.
- **Mail:** invitations through a relay that defers one address, rejects another and hangs on a third, which didn't delay the rest. A last call with odd titles, and one followed by an undo, or by disabling and enabling the account.
- **Saved data:** with its file cut in half, altered or missing, the server refuses to start, as does a second server on the same folder. With the last 20 bytes cut off, or through a link, every copy was there.
- **The page at size, in Chromium:** 1,500 series, a pickup of 603 copies, a printed slip for 110 folders, and 80-character titles at a phone's width. The slowest screen was the catalog, at 2.2 s.

Backing up and restoring weren't tried, since this toolchain lacks the tool that `stet deploy docker` needs.
