# Pull List

Standing orders for a comic shop, as a web app written in Stet.

- **Readers** follow a series from any issue, and may name a last one. Their folder shows what's waiting, and draws each run with its gaps. They can cross off an issue that they've found elsewhere, and mark a waiting copy as unwanted.
- **Clerks** enter copies as they arrive, and get a slip that says which folders they go into and how many are for the shelf. They mark copies as picked up, lower a count that was too high, correct a mistyped issue number, undo a delivery that never came, and see what to order. For copies that nobody collects, they send a last call, and then release them to the next in line or the shelf.
- **The owner** is a clerk who also gives out the roles, under People in the account menu. Removing another owner withdraws every invitation for a clerk or an owner.

[NOTES.md](NOTES.md) has the shop's rules, and the open questions.

## Starting it

    ADMIN_EMAIL=you@example.com ADMIN_PASSWORD=a-long-password stet run --watch

Open http://127.0.0.1:8081, sign in as that owner, and add a series. Readers create their own accounts with a mailed code, which `stet run` prints. This and the tests need Node 22.15 or later.

    stet prove --thorough
    stet test --thorough --scripts
    stet accept    # after changing a saved type

## What's proved

The proofs take Stet's store and sign-in on trust. They say nothing of a call that panics, and they stop at the server's replies, so all that the page does is only tested.

The rules below about what came later, and about who is served first after a correction, rely on three things that aren't proved:

- that deliveries and releases are saved in the order that they happened, which is checked on every change
- working out when a delivery got its present number, which is only tested
- looking up where a copy's reader stood in line when it was set aside, which is only tested

**Saved data.** These hold for every mutation, including any that's added later (src/rules.stet and src/validity.stet).

- A copy only goes to a reader whose order covers that issue, and who hasn't been given it, crossed it off or passed it on. So nobody gets an issue twice. The same goes for a corrected number, though there it's enough if their order covered it when the copy was set aside, and they may have crossed it off if their copy is picked up.
- When a reader is given a copy, nobody ahead of them in line is left lacking it. For a corrected copy, that means ahead of where its reader stood when it was set aside. A new order joins the back of the line, and changing an order doesn't move it.
- Entering a delivery or releasing a copy only sends copies to the shelf if no follower is left lacking that issue, and a correction sends none. A follower can still come to lack it while they're there, as when they've only just ordered it, or its number is corrected.
- Each copy in a folder comes from a delivery of its own series and issue. A delivery's copies in folders, and those for the shelf, add up to the number that arrived.
- A delivery only changes by having its count lowered, its copies released or its number corrected, and keeps the count and the number that were first entered. In a lowering, the shelf's share shrinks first, and a copy that was released to the shelf stays. Then nobody loses a copy while someone who was behind them, when it was entered, keeps one from it.
- A correction never makes or loses a copy, or changes who has it. Its delivery's copies and releases change in nothing but their number, so each copy keeps its dates, pickup, mark and deadline.
- No undo or lowering leaves a follower lacking an issue that they had, while someone behind them keeps a later copy of it from another delivery. A copy that has been passed on to the shelf doesn't count.
- A delivery isn't undone, or lowered so as to take a copy from a folder, if one of its copies was released, or its issue has had a later delivery or release.
- A copy that's set aside stays the reader's, whatever happens to their order, unless it's released, its delivery is undone or its count is lowered. None of those can take back a copy that's marked as picked up.
- A copy is only released by a clerk, while it's waiting, and if it's marked unwanted, its deadline has come or the account is disabled. It goes to the longest-standing follower who lacks it, and only to the shelf if nobody does. It still belongs to its delivery, and a release is never removed, or changed except to follow that delivery's number.
- Only its reader can mark a waiting copy, or take that back. A copy is only given a deadline once it has waited 28 days, and never in a disabled account. That's 7 days ahead, and is never moved. So a copy that's still wanted isn't released from an enabled account in under 35 days, by the server's clock.
- A copy that's given a deadline is saved as not yet mailed. Nobody who is signed in can change that, except by a pickup.
- A copy that's new to a folder is waiting, with that day's date and no mark or deadline. A pickup clears both.
- A series with followers or deliveries is in the catalog, so a folder is never refused for lack of one.
- Only a clerk can change the catalog, a delivery or a copy, apart from its mark and whether its last call was mailed. Only a reader can start or change their own order, though a clerk can end it.

**What's shown** (src/true_folder.stet, src/true_demand.stet and src/deliveries.stet).

- A run's stretches give each of its issues once, in order, with the status that the saved rows call for. So an issue is missing just when the reader lacks it, and the shop has received it or a later one. A run has nothing missing or to come only when the reader is owed nothing more.
- A reader's folder has just their own series, orders, waiting copies, and crossed-off and passed-on issues. It leaves out none of those for a series that they follow, have copies of or have passed a copy on from. The proof doesn't cover their place in line, a copy's name, mark and dates, the order of the lists, or that nothing is listed twice.
- The catalog marks a series as followed just when that reader follows it, and tells nobody but a clerk that one can be removed.
- The wanted list's gaps ask for one copy of an issue for each follower who is missing it, and no more. Each series has a row for the lowest issue that's still to come for anyone, with the right count. That it has no second such row is only tested.
- A slip names just the readers who now have a copy from its delivery, and sends the rest of the copies to the shelf. That it names nobody twice is only tested, and so is that a clerk is never refused a slip or the wanted list.

**Good requests are accepted.** A delivery or a new order for a series in the catalog is saved as it was given, and a new copy starts out waiting. Marking copies as picked up or unwanted changes just those, changing or dropping an order touches just that one, and ending a leaver's orders ends all of theirs and no others. That's proved of the functions that edit the tables. What the mutations pass to them is only tested.

**Mending a delivery** (src/undoing.stet, src/lowering.stet, src/correcting.stet and src/starting_late.stet). These are also proved of the functions that read and edit the tables.

- An undo only takes a copy from a reader who still orders that issue, or who is on the list that the clerk was warned of. It's only refused for a name that's missing from that list, a pickup, a later delivery or release, or a newer follower who would be left served first. That the page sends the list that it showed is only tested.
- Lowering saves the count that was given, changes no other delivery, and gives nobody a copy. It's never refused if only the shelf's share shrinks, not counting copies that were released to it. Going lower is only refused for a later delivery or release, a pickup, a newer follower who would be left served first, or a delivery from before counts could be lowered. It's only tested that a pickup or a newer follower doesn't block taking back the other copies.
- A correction saves the number that was given, and changes no other delivery or copy. It's refused just when there's no such delivery, the number is the same, or one of the reasons in NOTES.md holds. It's only tested that a correction is refused if someone else has made one meanwhile, that it sends no mail, and that a refusal names the right reader.
- The followers who are found to still lack the new number are just those who would, or none if the delivery has no copies for the shelf. The orders that are found to start late are just those that don't start past the series' next issue now, and would after the correction or undo. That the questions show them, and in what order, is only tested.

**Passing copies on** (src/uncollected.stet and src/releasing.stet). These too are proved of the functions that read and edit the tables.

- A last call covers every copy in that folder that's due one, and no other. It's only refused if there's none, the account is disabled or there's no such folder. What its mail says is only tested.
- Sending a last call's mail only succeeds if the relay has accepted it. Marking a last call as sent changes just its own waiting copies, and only the mail's queue calls that. It's only tested that the queue marks the call that it has just sent, and that the counter and the question before a release show the rest as unsent.
- The copies that are found to be releasable are just those with a ground, and a clerk is never refused a look at where one would go.
- A release that's saved has moved just the copies that it was given, each to the place that it was given, and records the clerk and the time. That a good one is accepted, that a refused one moves nothing, and that the page sends the moves that it showed are only tested.

## What's only checked or tested

- These are checked on every change: that only a clerk sets someone else's name, that a folder with orders, copies or releases keeps its label, that no series is given another's title, that a new delivery's id is later than its issue's other deliveries and releases, and a release's later than its issue's deliveries, and that an invitation which is marked as having outlasted an owner isn't raised. Marking those, and withdrawing the others, is only tested.
- The proofs about saved data begin with an empty shop. Rows that another version saved are checked when the server starts: that each series is in the catalog, each copy and each release has its delivery, and the counts add up.
- That a reader can't learn of another's folder by any route is tested. The tests compare every reply and refusal while someone else's order, copies, pickups, marks, crossed-off issues or followed series differ, and while a released copy comes from or goes to someone else. A reader does learn their own place in line, and so how many followers are ahead of them. Whether a scarce copy reaches them also depends on what those followers lack.
- The rest is tested: a slip's line, its first number and its list of releases, the folders that are named before an undo or a lowering, the list of moves, the counter and its counts, places in line, what may be on the shelf, crossing off, accounts and the page. The tests include plain models of the brief, of invitations and of a failing relay, forms that are left partway, stale screens, races, lost replies, crashes and a clock that's set back.

## Finding your way

Start at src/state.stet, which has the data, and then read its parts: rules, validity, access and setting_aside. The files with `export` in them are what the screens in site/src call.

Orders and copies are in tables that are private to that module, so a query needs a `Folder` or a `Staff` to read them. Without one, code can only ask whether a series is in use, and for its latest issue. They aren't `Private` rows, since those leave their keys open, and here a key is the secret: it says who has which issue.

The page uses Stet's look, data tables, combobox, dialogs, menus, tabs, toasts, tooltips, avatars and icons. It leaves out uploads, since covers are drawn so that nobody has to scan them, and shortcuts, since Tab and Enter already take a clerk through a delivery. The copies to release and their moves are plain lists, like the folder's other copies, since they have no columns to sort or search.

## Upgrading from a version that didn't track a last call's mail

Its last calls show no warning, whether or not they were mailed, and any mail that's still queued is sent as before. Take a backup first. While a last call from this version is shown as unsent, that one won't start on the data.

## Upgrading from a version that couldn't correct a number

Deliveries that are already saved can be corrected. That version didn't save what a reader had ordered when their copy was set aside, so those go by today's orders, and a reader who has dropped the series has to follow it again first. Take a backup first. Once this version has set a copy aside or corrected a number, that one won't start on the data.

## Upgrading from a version that couldn't pass copies on

Copies that are already in folders can be marked, called in and released, and their 28 days count from when they were set aside. Take a backup first. Once any of that has been done, the old version won't start on the data. Don't force it to, since it would forget who has passed an issue on.

## Upgrading from a version that couldn't lower a count

- A delivery that it saved can only be lowered by its shelf's share. It didn't save who stood where in line, and today's orders can't tell, since a reader may have dropped the series and followed it again. To go lower, undo the delivery and enter it again, which takes the copy of any reader who has dropped the series.
- If you removed an owner under that version, the invitations from then are still there. Withdraw them under People.
- Take a backup first. Once this version has set a copy aside, lowered a count or marked an invitation, that one won't start on the data unless you let it drop those fields (`stet doc STORE-MIGRATIONS.back`).

## Putting it online
For a hosting service, run `stet release --verify --target x86_64-linux-gnu` and then `stet deploy docker`, which adds a Dockerfile and out/backup. Ship everything in out/, and give it these settings. `stet doc DEPLOY BACKUPS` has the rest.
- HOST=0.0.0.0 serves other machines, and PORT is 8080 by default. HOSTS lists the names that people call it by, separated by commas, such as notes.example.com or a router's nas.lan or nas.fritz.box. The server refuses any other, apart from an address or a local name such as localhost.
- STET_BEHIND_PROXY=https says that a proxy in front of it handles TLS. With no proxy, as on a local network, set it to `none`. Passwords and cookies then travel unencrypted.
- DATA is the folder that it saves in, which has to be on a disk that lasts. After the first start, set DATA_THERE=1, so that it won't start empty if that disk is missing. Back it up with `out/backup --from FOLDER --to NEW_FOLDER`, and never with cp.
- ADMIN_EMAIL and ADMIN_PASSWORD add an owner. Use an address that's yours, since its mail can reset the password. If no owner can sign in, a new address adds another. Owners can demote or disable each other.
- SMTP is the mail relay's HOST:PORT, and SMTP_LOGIN is user:password@HOST if it needs a login. MAIL_FROM is the sender's address, and SITE_URL is where a mail's links lead. Without mail, nobody can join, and a last call only shows in the reader's folder, while the counter says that it wasn't sent. To try a built server on your own machine, SMTP=log prints it instead.
