# Notes

## Open questions
- **May an undo take the copy of a reader who has since dropped the series?** The brief says that they keep it. But a mistyped issue has to be undone whoever has dropped, so we allow it, and the clerk is first told who won't get theirs back if it's entered again. We could refuse such an undo, or let a clerk correct a delivery's count without one.
- **Does changing an order cost a reader their place?** We say no, since they've followed the series just as long. So an old follower who adds back issues, or extends an order that had run out, goes ahead of newer followers who were already waiting. A reader can also hold a place for years, with an order for one old issue. We could send a complete order to the back when it's extended.
- **May the shop take back a copy that's never picked up?** The brief says that a reader keeps what's set aside, so it stays in their folder, even if their account is disabled.
- **Should a new follower get copies that are already on the shelf?** The app can't see the till, so it doesn't know that they're still there. A clerk looks, and enters the ones they find.
- **Should a reader be told their place in line?** They are, with no names. So anyone can count a series' followers by following it, and see when one ahead of them drops. In a small shop they may guess who. We could leave it out.
- **Should disabling an owner end the invitations that they sent?** It doesn't, so one who had invited a second address as an owner can come back by it within the week. For now, withdraw it under People.
- **Should an account have limits?** Anyone with an email address can join, follow every series and cross off any number of issues. Those stay saved after a drop, and even after the series is removed. Hundreds of such accounts would make the wanted list take seconds. We could cap them, or have people join only by invitation (share/joining.stet).

## Rules that always hold
Copies
- Nobody is given the same issue twice, even if they drop the series and follow it again.
- A copy only goes to a reader whose order covers that issue, and who still lacks it.
- Scarce copies go to the longest-standing followers who still lack them.
- No copy goes to the shelf while a follower still lacks that issue.
- Every copy of a delivery is counted once, in a folder or for the shelf.
- Each copy in a folder comes from a delivery of its own series and issue.
- A delivery never changes once it's entered. It can only be undone.
- A series with followers or deliveries is in the catalog, and can't be removed.
- A reader who drops a series keeps the copies already set aside. A copy is only taken back when a clerk undoes the delivery that it came in, and never while it's marked as picked up.
- An issue's deliveries are undone newest first, so that an undo never leaves a newer follower served ahead of an older one.
- A new follower joins the back of the line, and nobody's place is changed afterward.

People
- A visitor can only join, sign in or reset a password.
- A reader sees the catalog, their own orders and their own folder. They can't see anyone else's folder, or who else follows a series.
- Only a reader can start or change their own order.
- Only a clerk can change the catalog, enter or undo a delivery, or mark a copy as picked up. A clerk sees every folder, and can invite readers and disable their accounts.
- A folder with orders or copies is never removed.
- The owner can do what a clerk can, and gives out the roles.

## Other rules
- Issues are numbered from 0 to 9,999, and a delivery has 1 to 999 copies. A reprint is the same issue.
- Standing is for each series, and goes by who followed first, whatever the clock says. Dropping a series gives it up.
- An issue is missing once the shop has received it or a later number. Until then it's still to come.
- Clerks may follow series too, and wait in line like anyone else.
- A series can't be given another's title, whatever its capitals, spacing or invisible characters. Accents and punctuation do count.
- An invitation can be withdrawn, with its folder, until it's been accepted.
- Disabling an account ends its orders, and enabling it doesn't bring them back.
- A clerk can put back a copy that they marked as picked up by mistake. The page offers that for the reader's latest pickup, and any others from the 24 hours before it. That goes by the server's clock, and putting those back brings up the ones before.
- Each folder has a number, in the order that people joined, since two readers may have the same name.
- A reader who says that they found an issue elsewhere no longer lacks it. They can take that back, but can't say it of a copy that's already set aside.
- A reader's place in line counts every older order for that series, even one that's complete, so it says nothing of what others have.
- A delivery's issue is suggested from its series until the clerk types one. A suggestion doesn't move when someone else enters a delivery.
- The wanted list's count of copies that may be on the shelf is what was sent there, less what clerks have entered from it.
- An order with no last issue shows one issue to come: the first that the reader hasn't crossed off.
- The wanted list's next issue is the lowest that's still to come for any follower, however far ahead that is.
