# Notes

## Open questions
- **Should a crossed-off copy that's put back and then released show as found?** A crossing-off counts again when a copy is taken back, but a copy that was passed on stays passed on. It shows as passed on. Either way, its reader doesn't lack it.
- **Should two boxes be correctable together?** If one went to Ann and Cy and the other to Bo, all under the same wrong number, correcting either alone leaves an older follower lacking the new number while a newer one has it. So both are refused, as the rule below requires.

## Rules that always hold
Copies
- Nobody is given the same issue twice, even if they drop the series and follow it again, or their copy was passed on.
- A copy only goes to a reader whose order covers that issue, and who still lacks it.
- Scarce copies go to the longest-standing followers who still lack them.
- No copy goes to the shelf while a follower still lacks that issue. A correction sends nothing there, so its delivery's shelf copies never block it.
- Every copy of a delivery is counted once, in a folder or for the shelf.
- Each copy in a folder comes from a delivery of its own series and issue.
- A delivery can be undone, have its count lowered, have its copies released, or have its issue number corrected. Nothing else about it changes, and it keeps the count and the number that were first entered.
- A correction never makes or loses a copy, or changes who has it. Each copy keeps its dates, pickup, mark and deadline.
- The rules on who gets a copy hold for a correction's new number too, except that a reader who has picked up their copy may have crossed it off. A correction never leaves a follower lacking the new number while a newer one has it from that delivery, then or by a later undo or lowering.
- Who has the old number never blocks a correction. Its readers lack that issue again, at their own places in line, even if a newer follower has it.
- After a count is lowered, the delivery's copies are with just the readers who would have had them if that count had been entered at first, and the same copies released.
- A series with followers or deliveries is in the catalog, and can't be removed.
- A reader who drops a series keeps the copies already set aside. A copy is only taken back when a clerk releases it, undoes the delivery that it came in or lowers its count, and never while it's marked as picked up.
- An undo may take a dropped reader's copy once the clerk is warned, since it says that the delivery never came. If anyone whom the warning didn't name would lose theirs for good, nothing is undone, and the clerk is asked again.
- Only an issue's newest delivery can be undone, or lowered so as to take copies out of folders, so that a newer follower is never left served ahead of an older one. A release counts as the issue coming in again.
- A copy is only released by a clerk, while it's waiting, and only if its reader marked it unwanted, its deadline has come, or their account is disabled.
- A release never makes or loses a copy, skips a longer-standing follower who lacks it, or gives anyone an issue twice.
- A release is final. The copy still belongs to its delivery, whose number it follows, and lowering the count never removes one that was released to the shelf.
- A deadline only comes from a last call, for a waiting copy that was set aside at least 28 days before. It's 7 days later, and is never moved. A day is 24 hours.
- A last call's mail is shown as unsent until the relay accepts it.
- A pickup clears a copy's mark and deadline, and putting it back doesn't restore them. A copy that's new to a folder has that day's date, and neither.
- A new follower joins the back of the line, and nobody's place is changed afterward. Changing an order keeps its place, even if it was complete.
- The delivery form never pairs a count that it kept with a different issue.

People
- A visitor can only join, sign in or reset a password.
- A reader sees the catalog, their own orders and their own folder. They can't see anyone else's folder, or who else follows a series.
- Neither reader in a release learns who the other is, and the old holder isn't told where the copy went.
- Only a reader can start or change their own order, or mark their own waiting copy as unwanted and take that back.
- Only a clerk can change the catalog, enter or undo a delivery, lower its count, correct its number, send a last call, release a copy or mark one as picked up. A clerk sees every folder, and can invite readers and disable their accounts.
- A folder with orders or copies, or that has passed a copy on, is never removed.
- The owner can do what a clerk can, and gives out the roles.
- No invitation that was pending when an owner was removed makes a clerk or an owner. Raising a reader's is refused until the address is invited again.

## Other rules
- Issues are numbered from 0 to 9,999, and a delivery has 1 to 999 copies. A reprint is the same issue.
- A count can be lowered to 1 or more. One that's too low is mended by entering the rest.
- Lowering a count shrinks the shelf's share first, which is always allowed, apart from copies that were released to it. Then those who were furthest back in line when it was entered lose their copies, whatever has happened to their orders since. The clerk first sees who, and nothing is saved if the count has changed meanwhile.
- A number can be corrected to any other, also after a pickup or a release, and more than once. The clerk first sees both numbers, and nothing is saved if it has been corrected meanwhile, even back to the same one. No mail is sent. While the number differs from the one that was first entered, the slip shows both.
- A correction is refused, with the reader's name, if:
  - someone who has or passed on one of its copies has been given the new number by another delivery
  - someone whose copy is still waiting has crossed off the new number
  - someone has a copy, and their order neither covers the new number now nor did when it was set aside. If an earlier version didn't save what they had ordered, only today's order counts.
  - a follower would be left lacking the new number, while one of its copies is with someone who stood behind them when it was set aside
- If a delivery has copies for the shelf, even released ones, the question before its correction names the followers who will still lack the new number, with whoever is next first.
- If a reader has a copy of an issue that they've crossed off, their run shows the copy. The crossing-off counts again if that's taken back or renumbered.
- The questions before a correction and an undo name each follower whose order would then start past the series' next issue, though it doesn't now, with their first issue. The next issue is the one after the highest that has come, or #1 if none has. No order is changed for them.
- Those names, and the names of who will still lack a number, are only warnings. They're as of when the question opened, and never cause a refusal.
- A corrected delivery is as old as its entry, when it comes to which is an issue's newest. Even the newest can't take back a follower's copy, if another delivery has since been corrected to that issue, and a newer follower has a copy from it.
- An undo goes ahead even if the count was lowered, or the number corrected, while its question was open. So does a lowering, if only the number was.
- Shelf copies are only given out once a clerk has looked and entered them.
- Nothing is released by itself, and dropping a series is no ground. Until a clerk releases it, any waiting copy can be picked up.
- An unwanted copy is labeled at the counter, and starts unticked. If a mark changes while the clerk is looking, their next pickup is stopped once.
- A last call covers every copy that's due one, even if it's marked unwanted. It's refused if there's none. No copy is due one while the account is disabled.
- A last call sends one mail, which names the copies as they were then, and gives the deadline in UTC. There's no setting for the time zone. The deadline stands even if the mail fails, or isn't set up. A mail is tried for up to three days, unless the relay rejects it.
- While a last call's mail is unsent, the counter says so beside each waiting copy that it covers, and so does the question before a release, which can still go ahead. That includes mail that was rejected, given up or never set up, but not a last call from an earlier version. With SMTP=log, printing a mail counts as sending it.
- Taking back a mark, or disabling and enabling the account, leaves a deadline as it was.
- An open screen doesn't change as a deadline comes or a copy falls due. It catches up at anyone's next save, or when it's opened again.
- A clerk releases copies from one folder at a time, and first sees where each will go. If any can no longer be released, or would now go elsewhere, none is.
- An issue that was released shows as "Passed on" in the old holder's run, which stays in their folder even if they've dropped the series. They don't lack it, and can't cross it off. They're told so when they mark a copy, and in a last call.
- Accounts have no limits, and crossed-off rows may stay saved after a drop, or after their series is removed.
- Standing is for each series, and goes by who followed first, whatever the clock says. Dropping a series gives it up.
- An issue is missing once the shop has received it or a later number. Until then it's still to come.
- Clerks may follow series too, and wait in line like anyone else.
- A series can't be given another's title, whatever its capitals, spacing or invisible characters. Accents and punctuation do count.
- An invitation can be withdrawn, with its folder, until it's been accepted.
- When an active owner is disabled or given a lower role, every unaccepted invitation for a clerk or an owner is withdrawn for good, and the owner who did it is told which. An owner is active if they've accepted their own invitation, and aren't disabled.
- Disabling an account ends its orders, and enabling it doesn't bring them back.
- A clerk can put back a copy that they marked as picked up by mistake. The page offers that for the reader's latest pickup, and any others from the 24 hours before it. That goes by the server's clock, and putting those back brings up the ones before.
- Each folder has a number, in the order that people joined, since two readers may have the same name.
- A reader who says that they found an issue elsewhere no longer lacks it. They can take that back, but can't say it of a copy that's already set aside.
- Readers are told their place in line. It counts every older order for that series, even one that's complete, so it says nothing of what others have.
- A delivery's issue is suggested from its series until the clerk types one. A suggestion doesn't move when someone else enters a delivery.
- A delivery form that's left starts afresh when the clerk comes back. A notice may quote what they had typed.
- After an undo, the form offers that delivery's series, issue and source, with the copies blank.
- The wanted list's count of copies that may be on the shelf is what was sent or released there, less what clerks have entered from it since.
- An order with no last issue shows one issue to come: the first that the reader hasn't crossed off.
- The wanted list's next issue is the lowest that's still to come for any follower, however far ahead that is.
