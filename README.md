# Pull List

Standing orders for a comic shop, as a web app written in Stet.

- **Readers** follow a series from any issue, and may name a last one. Their folder shows what's waiting, and draws each run with its gaps. They can cross off an issue that they've found elsewhere.
- **Clerks** enter copies as they arrive, and get a slip that says which folders they go into and how many are for the shelf. They mark copies as picked up, undo their mistakes, and see what to order.
- **The owner** is a clerk who also gives out the roles, under People in the account menu.

[NOTES.md](NOTES.md) has the shop's rules, and the open questions.

## Starting it

    ADMIN_EMAIL=you@example.com ADMIN_PASSWORD=a-long-password stet run --watch

Open http://127.0.0.1:8081, sign in as that owner, and add a series. Readers create their own accounts with a mailed code, which `stet run` prints. This and the tests need Node 22.15 or later.

    stet prove --thorough
    stet test --thorough --scripts
    stet accept    # after changing a saved type

## What's proved

These hold for every mutation, including any that's added later (src/rules.stet). The proofs take Stet's store and sign-in on trust.

- A copy only goes to a reader whose order covers that issue, and who has neither been given it nor crossed it off. So nobody gets an issue twice.
- When a reader is given a copy, nobody ahead of them in line is left lacking it. A new order joins the back of the line, and changing an order doesn't move it.
- A delivery only has copies for the shelf if no follower is left lacking that issue.
- A copy that's set aside stays the reader's, whatever happens to their order, unless its delivery is undone. That can't take back a copy that's marked as picked up.
- Only a clerk can change the catalog, a delivery or a copy. Only a reader can start or change their own order, though a clerk can end it.

It's also proved that the lists of copies that src/access.stet reads from a folder have only that reader's.

## What's only checked or tested

- That a delivery's count of copies in folders matches the folders is checked on every change.
- An issue's newest delivery is proved to be undone first, but finding which is newest is only tested.
- That no reader can see another's folder is tested on every route, and by comparing all that they can read while someone else's order and folder differ. A reader does learn their own place in line, and so how many followers are ahead of them.
- That a good request is accepted and saved as it was typed, the gaps, the wanted list and all that the page shows are tested. The tests include a plain model of the brief, stale screens, races, lost replies, crashes and a clock that's set back.

## Finding your way

Start at src/state.stet, which has the data, and then read its parts: rules, access and setting_aside. The files with `export` in them are what the screens in site/src call.

Orders and copies are in tables that are private to that module, so a query needs a `Folder` or a `Staff` to read them. They aren't `Private` rows, since those leave their keys open, and here a key is the secret: it says who has which issue.

The page uses Stet's look, data tables, combobox, dialogs, menus, tabs, toasts, tooltips, avatars and icons. It leaves out uploads, since covers are drawn so that nobody has to scan them, and shortcuts, since Tab and Enter already take a clerk through a delivery.

## Putting it online
For a hosting service, run `stet release --verify --target x86_64-linux-gnu` and then `stet deploy docker`, which adds a Dockerfile and out/backup. Ship everything in out/, and give it these settings. `stet doc DEPLOY BACKUPS` has the rest.
- HOST=0.0.0.0 serves other machines, and PORT is 8080 by default. HOSTS lists the names that people call it by, separated by commas, such as notes.example.com or a router's nas.lan or nas.fritz.box. The server refuses any other, apart from an address or a local name such as localhost.
- STET_BEHIND_PROXY=https says that a proxy in front of it handles TLS. With no proxy, as on a local network, set it to `none`. Passwords and cookies then travel unencrypted.
- DATA is the folder that it saves in, which has to be on a disk that lasts. After the first start, set DATA_THERE=1, so that it won't start empty if that disk is missing. Back it up with `out/backup --from FOLDER --to NEW_FOLDER`, and never with cp.
- ADMIN_EMAIL and ADMIN_PASSWORD add an owner. Use an address that's yours, since its mail can reset the password. If no owner can sign in, a new address adds another. Owners can demote or disable each other.
- SMTP is the mail relay's HOST:PORT, and SMTP_LOGIN is user:password@HOST if it needs a login. MAIL_FROM is the sender's address, and SITE_URL is where a mail's links lead. Without mail, nobody can join. To try a built server on your own machine, SMTP=log prints it instead.
