# Second Source

A magazine's expert finder. It introduces a fact-checker to a second source whose knowledge doesn't trace back to the first.

Editors keep a list of experts, and of the studies and organizations that they rely on. A checker enters a claim and the expert they've already consulted. The app suggests independent experts on that subject, and draws how each of the others is connected. The checker asks for an introduction, and sees the contact details once an editor grants it. NOTES.md has the rules and the open questions.

## Starting it
It's written in Stet, and its tests and `stet run --watch` need Node 22.15 or later.

    ADMIN_EMAIL=you@example.com ADMIN_PASSWORD=a-long-password stet run --watch

Sign in at http://127.0.0.1:8081 with those. To try it, choose **Load sample data** under Experts, and check a claim on Sleep for which you've consulted Miriam Adler. Invite others under **People**, in the account menu. With no mail settings, their links are printed. The server also starts with no settings at all, but nobody can sign in until it has had an admin.

    stet prove --thorough && stet test --thorough --scripts    # before each change lands
    stet accept                                                # after a saved type changes

## What's proved
- **Two experts are never judged independent if their recorded sources meet,** at any depth and through any loop. That carries through to the functions that make the suggestions and compare a pair. That each query hands them the right experts is only tested. The search always ends.
- **A connection that's found is real.** Its two chains follow recorded links to the same source. So two experts who both have sources, which don't meet, are judged independent. Naming and drawing the chains is only tested.
- **A checker gets an expert's contact details only if their own request for that expert was granted.** This is proved of the one function that hands them out. The compiler checks that only it, the function that reads a claim and the rules can open a private row. That a grant does show the details is only tested.
- **The function that reads a claim gives it only to its checker or an editor.**
- **No change that the server can make breaks these rules:**
  - Only an editor changes the experts, their contact details or the sources.
  - Only its checker changes a claim, or makes or withdraws a request for it.
  - Only an editor decides a request, in their own name, and a decision is never changed or erased.
  - When an introduction is asked for or granted, the expert is willing, and independent of the first.
  - A claim's wording, subject and first source don't change while it has requests.

The proofs trust Stet's store and its sign-in. They're about what's on record, so a link that nobody has entered can't be found.

## What's only tested
- Everything that the page shows, the maps, the matching of subjects, and the mail.
- That no reply leaks contact details, or another checker's claims or requests. Those tests play a scene twice with a different secret, and compare all that an outsider is sent.
- Screens that are out of date, people acting at once, lost replies, crashes and restarts.
- That nothing relies on a missing source, and that no two sources share a name. The store also checks both on every change.
- A list of 2,000 sources and 500 experts, on the built server.

## Finding your way
src/ is the server. Start with records.stet and state.stet for the data and its rules, access.stet for who may see what, and independence.stet for the verdict. site/src/ is the page, which starts in app.stet.

The page uses Stet's look, data tables, comboboxes, dialogs, menus, tabs, toasts and zoomable frame. It leaves out extra/tree_view, since sources join and loop, and a tree would hide just that. So the two drawings are written by hand. It leaves out widgets/tooltips too, since its only hints repeat what a click shows. Compare picks experts with plain selects, which tie straight to the address, where the combobox's selects need a form.

## Putting it online
Stet's pages are experimental, and `stet doc KNOWN.pages` lists their known bugs.

For a hosting service, run `stet release --verify --target x86_64-linux-gnu` and then `stet deploy docker`, which adds a Dockerfile and out/backup. Ship everything in out/, and give it these settings. `stet doc DEPLOY BACKUPS` has the rest.
- HOST=0.0.0.0 serves other machines, and PORT is 8080 by default. HOSTS lists the names that people call it by, separated by commas, such as notes.example.com or a router's nas.lan or nas.fritz.box. The server refuses any other, apart from an address or a local name such as localhost.
- STET_BEHIND_PROXY=https says that a proxy in front of it handles TLS. With no proxy, as on a local network, set it to `none`. Passwords and cookies then travel unencrypted.
- DATA is the folder that it saves in, which has to be on a disk that lasts. After the first start, set DATA_THERE=1, so that it won't start empty if that disk is missing. Back it up with `out/backup --from FOLDER --to NEW_FOLDER`, and never with cp.
- ADMIN_EMAIL and ADMIN_PASSWORD add an admin. Use an address that's yours, since its mail can reset the password. Any admin can demote or disable another. If no admin can sign in, a new address adds another.
- SMTP is the mail relay's HOST:PORT, and SMTP_LOGIN is user:password@HOST if it needs a login. MAIL_FROM is the sender's address, and SITE_URL is where a mail's links lead.

Earlier builds let in two sources whose names differed only by a tab, a no-break space or the like. This one won't start on data that has such a pair. It changes nothing, and logs their ids, so open /sources/ID in the earlier build and rename one.
