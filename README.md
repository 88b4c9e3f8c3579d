# Pull List

Standing orders for a comic shop, as a web app written in Stet.

- **Readers** follow a series from any issue, and may name a last one. Their folder shows what's waiting, and draws each run with its gaps. They can cross off an issue that they've found elsewhere.
- **Clerks** enter copies as they arrive, and get a slip that says which folders they go into and how many are for the shelf. They mark copies as picked up, lower a count that was too high, undo a delivery that never came, and see what to order.
- **The owner** is a clerk who also gives out the roles, under People in the account menu. Removing another owner withdraws every invitation for a clerk or an owner.

[NOTES.md](NOTES.md) has the shop's rules, and the open questions.

## Starting it

    ADMIN_EMAIL=you@example.com ADMIN_PASSWORD=a-long-password stet run --watch

Open http://127.0.0.1:8081, sign in as that owner, and add a series. Readers create their own accounts with a mailed code, which `stet run` prints. This and the tests need Node 22.15 or later.

    stet prove --thorough
    stet test --thorough --scripts
    stet accept    # after changing a saved type

## What's proved

The proofs take Stet's store and sign-in on trust. They say nothing of a call that panics, and they stop at the server's replies, so all that the page does is only tested.

**Saved data.** These hold for every mutation, including any that's added later (src/rules.stet and src/validity.stet).

- A copy only goes to a reader whose order covers that issue, and who has neither been given it nor crossed it off. So nobody gets an issue twice.
- When a reader is given a copy, nobody ahead of them in line is left lacking it. A new order joins the back of the line, and changing an order doesn't move it.
- A new delivery only has copies for the shelf if no follower is left lacking that issue.
- Each copy in a folder comes from a delivery of its own series and issue. A delivery's copies in folders, and those for the shelf, add up to the number that arrived.
- A delivery only changes by having its count lowered, and keeps the count that was first entered. The shelf's share shrinks first. Then nobody loses a copy while someone who was behind them, when it was entered, keeps one from it.
- A delivery isn't undone, and none of its copies leaves a folder, while its issue has one with a later id.
- A copy that's set aside stays the reader's, whatever happens to their order, unless its delivery is undone or its count is lowered. Neither can take back a copy that's marked as picked up.
- A series with followers or deliveries is in the catalog, so a folder is never refused for lack of one.
- Only a clerk can change the catalog, a delivery or a copy. Only a reader can start or change their own order, though a clerk can end it.

**What's shown** (src/true_folder.stet, src/true_demand.stet and src/deliveries.stet).

- A run's stretches give each of its issues once, in order, with the status that the saved rows call for. So an issue is missing just when the reader lacks it, and the shop has received it or a later one. A run has nothing missing or to come only when the reader is owed nothing more.
- A reader's folder has just their own series, orders, waiting copies and crossed-off issues, and leaves out none of those for a series that they follow or have copies of. The proof doesn't cover their place in line, a copy's name and dates, the order of the lists, or that nothing is listed twice.
- The catalog marks a series as followed just when that reader follows it, and only tells a clerk that one can be removed.
- The wanted list's gaps ask for one copy of an issue for each follower who is missing it, and no more. Each series has a row for the lowest issue that's still to come for anyone, with the right count. That it has no second such row is only tested.
- A slip names just the readers who were given a copy from its delivery, and sends the rest of the copies to the shelf. That it names nobody twice is only tested, and so is that a clerk is never refused a slip or the wanted list.

**Good requests are accepted.** A delivery or a new order for a series in the catalog is saved as it was given, and a new copy starts out waiting. Marking copies changes just those, changing or dropping an order touches just that one, and ending a leaver's orders ends all of theirs and no others. That's proved of the functions that edit the tables. What the mutations pass to them is only tested.

**Mending a delivery** (src/undoing.stet and src/lowering.stet). These are also proved of the functions that edit the tables.

- An undo only takes a copy from a reader who still orders that issue, or who is on the list that the clerk was warned of. It's only refused for a name that's missing from that list, a pickup or a later delivery. That the page sends the list that it showed is only tested.
- Lowering saves the count that was given, changes no other delivery, and gives nobody a copy. It's never refused if only the shelf's share shrinks. Nor is it if the delivery is its issue's newest, its line was saved and none of its copies has been picked up. That a pickup only stands in the way if that very copy would be taken is only tested.

## What's only checked or tested

- These are checked on every change: that only a clerk sets someone else's name, that a folder with orders or copies keeps its label, that no series is given another's title, that a new delivery's id is later than its issue's others, and that an invitation which is marked as having outlasted an owner isn't raised. Marking those, and withdrawing the others, is only tested.
- The proofs about saved data begin with an empty shop. Rows that another release saved are checked when the server starts: that each series is in the catalog, each copy has its delivery, and the counts add up.
- That a reader can't learn of another's folder by any route is tested. The tests compare every reply and refusal while someone else's order, copies, pickups, crossed-off issues or followed series differ. A reader does learn their own place in line, and so how many followers are ahead of them. Whether a scarce copy reaches them also depends on what those followers lack.
- The rest is tested: a slip's line, the folders that are named before an undo or a lowering, the counter, places in line, what may be on the shelf, crossing off, accounts and the page. The tests include plain models of the brief and of invitations, stale screens, races, lost replies, crashes and a clock that's set back.

## Finding your way

Start at src/state.stet, which has the data, and then read its parts: rules, validity, access and setting_aside. The files with `export` in them are what the screens in site/src call.

Orders and copies are in tables that are private to that module, so a query needs a `Folder` or a `Staff` to read them. Without one, code can only ask whether a series is in use, and for its latest issue. They aren't `Private` rows, since those leave their keys open, and here a key is the secret: it says who has which issue.

The page uses Stet's look, data tables, combobox, dialogs, menus, tabs, toasts, tooltips, avatars and icons. It leaves out uploads, since covers are drawn so that nobody has to scan them, and shortcuts, since Tab and Enter already take a clerk through a delivery.

## Upgrading from a release that couldn't lower a count

- A delivery that it saved can only be lowered by its shelf's share. It didn't save who stood where in line, and today's orders can't tell, since a reader may have dropped the series and followed it again. To go lower, undo the delivery and enter it again, which takes the copy of any reader who has dropped the series.
- If you removed an owner under that release, the invitations from then are still there. Withdraw them under People.
- Take a backup first. Once this release has set a copy aside, lowered a count or marked an invitation, that one won't start on the data unless you let it drop those fields (`stet doc STORE-MIGRATIONS.back`).

## Putting it online
For a hosting service, run `stet release --verify --target x86_64-linux-gnu` and then `stet deploy docker`, which adds a Dockerfile and out/backup. Ship everything in out/, and give it these settings. `stet doc DEPLOY BACKUPS` has the rest.
- HOST=0.0.0.0 serves other machines, and PORT is 8080 by default. HOSTS lists the names that people call it by, separated by commas, such as notes.example.com or a router's nas.lan or nas.fritz.box. The server refuses any other, apart from an address or a local name such as localhost.
- STET_BEHIND_PROXY=https says that a proxy in front of it handles TLS. With no proxy, as on a local network, set it to `none`. Passwords and cookies then travel unencrypted.
- DATA is the folder that it saves in, which has to be on a disk that lasts. After the first start, set DATA_THERE=1, so that it won't start empty if that disk is missing. Back it up with `out/backup --from FOLDER --to NEW_FOLDER`, and never with cp.
- ADMIN_EMAIL and ADMIN_PASSWORD add an owner. Use an address that's yours, since its mail can reset the password. If no owner can sign in, a new address adds another. Owners can demote or disable each other.
- SMTP is the mail relay's HOST:PORT, and SMTP_LOGIN is user:password@HOST if it needs a login. MAIL_FROM is the sender's address, and SITE_URL is where a mail's links lead. Without mail, nobody can join. To try a built server on your own machine, SMTP=log prints it instead.
