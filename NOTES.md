# Notes

There are no open questions.

## Rules that always hold

### Who gets a copy
- Nobody is given the same issue twice, even if they drop the series and follow it again, or their copy was passed on.
- A copy only goes to a reader who lacks it: their order covers that issue, and they haven't been given it or crossed it off.
- Whether a copy is delivered or released, it goes to the longest-standing follower who lacks it, and only to the shelf if nobody does.
- A new follower joins the back of that series' line, whatever the clock says, and nobody's place is changed afterward. Changing an order keeps its place, even if it was complete, and dropping it gives that up.
- Every copy is counted once, in a folder or for the shelf, and belongs to a delivery of its own series and issue.
- A reader keeps what's set aside, even if they drop the series. A copy is only taken back by a release, an undo or a lowering, and never while it's marked as picked up.
- A series with followers or deliveries stays in the catalog.

### Mending a delivery
- A delivery can be undone, have its count lowered, have its number corrected or have its copies released. Nothing else about it changes, and it keeps the count and the number that were first entered.
- An undo or a lowering never leaves a newer follower served ahead of an older one. So an undo, or a lowering that takes copies out of folders, is refused if the issue has come in again since the delivery was entered, by another delivery or by a release. A corrected delivery is as old as its entry, so they're also refused if a follower would be left lacking the issue, while a newer one has it from a delivery that has since been corrected to it.
- An undo only takes a copy from a reader who no longer orders that issue if the clerk's warning named them. Otherwise nothing is undone, and the clerk is asked again.
- A lowering leaves the copies with just the readers who would have had them if that count had been entered at first. So the shelf's share shrinks first, which is always allowed, apart from copies that were released to it. Then those who were furthest back in line at the time lose theirs.
- A correction changes nothing about a copy but its number, even after a pickup or a release. Its readers lack the old number again, at their own places in line. It's refused, with the reader's name, just if:
  - someone who has or passed on one of its copies has been given the new number by another delivery
  - someone whose copy is still waiting has crossed off the new number
  - someone has a copy, and their order neither covers the new number now nor did when it was set aside
  - a follower would be left lacking the new number, while one of its copies is with someone who stood behind them when it was set aside. Each delivery is judged alone, so two boxes whose readers alternate in line are both refused.
- The delivery form never pairs a count that it kept with a different issue.

### Copies that nobody collects
- Only a clerk releases a copy, while it's waiting, and only if its reader marked it unwanted, its deadline has come, or their account is disabled. A release is final.
- A deadline only comes from a last call, for a waiting copy that was set aside at least 28 days before, in an account that isn't disabled. It's 7 days later, and is never moved. A day is 24 hours.
- A last call is shown as unsent until the relay accepts its mail, so also if that was rejected, given up or never set up. The counter says so beside each waiting copy that it covers, and so does the question before a release, which can still go ahead.
- A copy that's new to a folder has that day's date, and no mark or deadline. A pickup clears both, and putting the copy back doesn't restore them.

### People
- A visitor can only join, sign in or reset a password.
- A reader sees the catalog, their own orders and their own folder. They can't see anyone else's folder, or who else follows a series. Neither reader in a release learns who the other is, and the old holder isn't told where the copy went.
- Only a reader can start or change their own order, or mark their own waiting copy as unwanted and take that back.
- Only a clerk can change the catalog, enter or mend a delivery, send a last call, or mark a copy as picked up. A clerk sees every folder, and can invite readers and disable their accounts. Only an owner gives out roles.
- A folder with orders or copies, or that has passed a copy on, is never removed.
- No invitation that was pending when an owner was removed makes a clerk or an owner. Those for clerks and owners are withdrawn for good, and whoever removed the owner is told which. Raising a reader's is refused until the address is invited again. An owner counts as removed if they had accepted and weren't disabled, and are then disabled or given a lower role.

## Other rules

### Deliveries
- Issues are numbered from 0 to 9,999, and a delivery has 1 to 999 copies, also after a lowering. A reprint is the same issue.
- Shelf copies are only given out once a clerk has looked and entered them.
- The form suggests the series' next issue until the clerk types one. That's the one after the highest that has come, or #1 if none has, and the suggestion doesn't move when someone else enters a delivery.
- A form that's left starts afresh when the clerk comes back, though a notice may quote what they had typed. After an undo, it offers that delivery's series, issue and source, with the copies blank.
- Before a lowering, the clerk sees who loses a copy, and before a correction, both numbers. A lowering isn't saved if the count has changed meanwhile, nor a correction if the number has, even back to the same one. Neither kind of change stops the other, or an undo.
- A number can be corrected more than once, and no mail is sent. While it differs from the one that was first entered, the slip shows both.
- The questions before a correction and an undo name each order that would then start past the series' next issue, though it doesn't now. If the delivery has copies for the shelf, even released ones, a correction's also names who will still lack the new number. Both lists are in the order of the line, as of when the question opened, and are only warnings.

### Last calls and releases
- A last call covers every copy that's due one, even if it's marked unwanted, and is refused if there's none.
- It sends one mail, which names the copies as they were then, and gives the deadline in UTC. That's tried for up to three days, unless the relay rejects it. The deadline stands either way.
- An open screen doesn't change as a deadline comes or a copy falls due. It catches up at anyone's next save, or when it's opened again.
- A clerk releases copies from one folder at a time, and first sees where each will go. If any can no longer be released, or would now go elsewhere, none is.
- A released issue shows as "Passed on" in the old holder's run, even if they had crossed it off or have dropped the series. They don't lack it, and can't cross it off. They're told so when they mark a copy, and in a last call.

### The counter
- Any waiting copy can be picked up, even past its deadline. An unwanted one is labeled, and starts unticked. If a mark changes while the clerk is looking, their next pickup is stopped once.
- A clerk can put back the reader's latest pickup, and any others from the 24 hours before it by the server's clock. Putting those back brings up the ones before.
- Each folder has a number, in the order that people joined, since two readers may have the same name.

### Runs and the wanted list
- An issue is missing once the shop has received it or a later number. Until then it's still to come. An order with no last issue shows one to come: the first that the reader hasn't crossed off.
- A reader can take back crossing an issue off, and can't cross off one that's already set aside. Dropping the series keeps what they've crossed off. If a correction gives them such an issue, their run shows the copy, and the crossing-off counts again if that's undone, lowered away or renumbered.
- A reader's place in line counts every older order for that series, even one that's complete, so it says nothing of what others have. Clerks may follow series too, and wait like anyone else.
- The wanted list's next issue is the lowest that's still to come for any follower, however far ahead that is. Its count of copies that may be on the shelf is what was sent or released there, less what clerks have entered from it since.

### The catalog and accounts
- A series can't be given another's title. Capitals, white space and the characters that Unicode calls default-ignorable, such as a zero-width space, don't make a title different. Accents and punctuation do, and so do other characters that can't be seen, such as U+0001 and U+2800.
- An invitation can be withdrawn, with its folder, until it's been accepted.
- Disabling an account ends its orders, and enabling it doesn't bring them back.
