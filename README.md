# Pull List

Pull List keeps the standing orders of a comic shop. It's a web app with its own server, written in Stet.

Readers follow a series from any issue, and see what's waiting in their folder and which issues they still lack. Clerks enter copies as they arrive, and get a slip that says which folders they go into and how many are left for the shelf. Scarce copies go to the longest-standing followers, and later deliveries fill the gaps.

A clerk can also mend a delivery that was entered wrongly, see what to order, and pass on copies that nobody collects. The owner is a clerk who also gives out the roles, under People in the account menu. [NOTES.md](NOTES.md) has the shop's rules.

## Trying it

You need Stet, and Node 22.15 or later. This starts an empty shop, which is saved in data/:

    ADMIN_EMAIL=owner@example.com ADMIN_PASSWORD=a-long-password stet run --watch

1. Open http://127.0.0.1:8081, and sign in with that address and password.
2. Under **Series**, choose **Add a series**, type the title `Night Ferry`, and press **Add to the catalog**.
3. Open the same address in a private window, and choose **Create an account**. Fill in `ann@example.com`, `Ann` and `a-long-password`, and press **Join**. The terminal prints her code in place of mailing it. Type that, and press **Join** again.
4. As Ann, open **Night Ferry** under **Series**, and press **Follow**.
5. As the owner, open **Deliveries**. Type the title `Night Ferry`, which suggests issue 1. Type `3` for the copies, and press **Sort into folders**. The slip sends one copy to Ann's folder, No. 2, and leaves two for the shelf.
6. Under **Counter**, choose **Ann**, and press **Mark 1 copy as picked up**. Under **My folder**, Ann now sees #1 as picked up and #2 as still to come.

## Finding your way

Start at src/state.stet, which has the saved data. Only its parts can touch the tables about readers, so a feature has two halves: a module that the page calls, and parts that read and edit the tables.

| Feature | The page calls | The tables are edited by |
|-|-|-|
| Standing orders | orders.stet | ordering.stet |
| Entering a delivery | deliveries.stet | setting_aside.stet |
| Mending one | deliveries.stet | undoing.stet, lowering.stet and correcting.stet |
| A reader's folder | folders.stet | marking_unwanted.stet |
| Pickups | counter.stet | handing_over.stet |
| Last calls | last_calls.stet | calling_in.stet |
| Releases | releases.stet | releasing.stet |

- The wanted list is in demand.stet, the series are in catalog.stet, and accounts are in account.stet and people.stet.
- What several features share is in line.stet, passing_over.stet, starting_late.stet and readers.stet.
- rules.stet and rules/ say how the data may change, validity.stet how its tables agree, and access.stet who may read it. Those tables are private to the module, and aren't `Private` rows, since their keys say who has which issue.
- The files named true_*.stet say what the answers should be, for the proofs. model.tests does that for the tests.
- The screens are in site/src, and share/ has what both they and the server use.

The page uses Stet's own look and widgets. It leaves out uploads, since covers are drawn, and shortcuts, since Tab and Enter already take a clerk through a delivery. The copies to release and their moves are plain lists, since they have no columns to sort or search.

## What's proved, and what's only tested

These run every proof and test. After changing a saved type, also run `stet accept`.

    stet prove --thorough
    stet test --thorough --scripts

The proofs take Stet's store and sign-in on trust, begin with an empty shop, and say nothing of a call that panics. `stet prove --list-claims` lists them all. **These are proved of every change that the server can save:**

- Nobody is given an issue twice. A copy only goes to a follower who lacks it, nobody ahead of them in line is left lacking it, and none is sent to the shelf while a follower lacks it. A corrected number has the exceptions that NOTES.md gives.
- Each copy belongs to a delivery of its own series and issue, and a delivery's copies in folders and for the shelf add up to its count.
- A copy only leaves a folder by a release, an undo or a lowering, and never while it's marked as picked up. A correction changes nothing about a copy but its number.
- A lowering takes from the shelf first, and then from the back of the line. No undo or lowering leaves a follower lacking an issue that they had, while someone behind them keeps a later copy from another delivery.
- A copy is only released if it's unwanted, its deadline has come or the account is disabled. A deadline is at least 35 days after the copy was set aside, by the server's clock.
- Only a reader starts or changes their order, or marks their copy as unwanted. Only a clerk changes the catalog or a delivery, or moves or hands over a copy.

Which copy counts as later, and where its reader stood in line, are worked out by code that's only tested. That ids are in the order of time is checked on every change.

**These are proved of single functions on the server.** What the page and the mutations pass to them is only tested.

- A delivery or a new order for a series in the catalog is accepted, and saved as it was given.
- Undoing a saved delivery, correcting it to another number, and sending a folder a last call are only refused for the reasons in NOTES.md.
- A reader's folder has just their own orders and waiting copies, and gives each issue in their runs its true status.
- A slip names just the readers who have its copies, and the wanted list's gaps ask for one copy for each follower who is missing one.

**These are only checked on every change:** that titles differ, that only a clerk sets someone else's name, that a folder in use isn't removed, and that an invitation which is marked as having outlasted an owner isn't raised.

**Apart from some smaller claims, the rest is only tested.** That includes the whole page, the wording of refusals and mail, accounts, that a good release is accepted, and that no route tells a reader of another's folder. The tests compare the server with a plain model on made-up histories, and try stale screens, races, lost replies, crashes and a failing mail relay.

## Putting it online

Run `stet release --verify --target x86_64-linux-gnu` and then `stet deploy docker`, which adds a Dockerfile and out/backup. Ship everything in out/, and give it these settings. `stet doc DEPLOY BACKUPS` has the rest.

- HOST=0.0.0.0 serves other machines, and PORT is 8080 by default. HOSTS lists the names that people call it by, separated by commas. The server refuses any other, apart from an address or a local name such as localhost.
- STET_BEHIND_PROXY=https says that a proxy in front of it handles TLS. With no proxy, as on a local network, set it to `none`. Passwords and cookies then travel unencrypted.
- DATA is the folder that it saves in, which has to be on a disk that lasts. After the first start, set DATA_THERE=1, so that it won't start empty if that disk is missing. Back it up with `out/backup --from FOLDER --to NEW_FOLDER`, and never with cp.
- ADMIN_EMAIL and ADMIN_PASSWORD add an owner. Use an address that's yours, since its mail can reset the password. If no owner can sign in, a new address adds another. Owners can demote or disable each other.
- SMTP is the mail relay's HOST:PORT, and SMTP_LOGIN is user:password@HOST if it needs a login. MAIL_FROM is the sender's address, and SITE_URL is where a mail's links lead. Without mail, nobody can join, and last calls are shown as unsent. To try a built server, SMTP=log prints each mail, which counts as sending it.

## Upgrading

Take a backup first. A new version opens older data, and checks as it starts that each series, copy and count agrees with the rest. Once it has saved something that an older version doesn't know of, that one won't start on the data. Don't force it to, since it would forget such things as who has passed an issue on (`stet doc STORE-MIGRATIONS.back`).

Early versions saved less, which limits what can be done with their rows:

- A delivery from before counts could be lowered can only be lowered by its shelf's share. To go lower, undo it and enter it again, which takes the copy of any reader who has dropped the series. If you removed an owner back then, withdraw that time's invitations under People.
- A delivery from before numbers could be corrected goes by today's orders, so a reader who has dropped the series has to follow it again first.
- A last call from before its mail was tracked is never shown as unsent. Its mail is still sent if it's queued.
