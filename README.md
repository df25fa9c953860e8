# Second Source

Second Source is a magazine's expert finder. It introduces a fact-checker to a second source whose knowledge doesn't trace back to the first.

Editors keep a list of experts, and of the studies and organizations that they rely on. A checker enters a claim and the expert they've already consulted. The app suggests independent experts on that subject, and draws how each of the others is connected. The checker asks for an introduction, and sees the contact details once an editor grants it.

## Try it
You need Stet, the language that it's written in, and Node 22.15 or later. Start the app from this folder:

    ADMIN_EMAIL=you@example.com ADMIN_PASSWORD=a-long-password stet run

1. Once it says "ready", open http://127.0.0.1:8080, and sign in with that address and password. You're an admin, which makes you an editor too.
2. Under **Experts**, choose **Load sample data**. That adds ten made-up experts and their sources.
3. Open **People** in the account menu, and invite Ann, at ann@example.com, as a checker. No mail is set up, so her link is printed in your terminal.
4. Open that link in a private window, set a password, and sign in there as Ann.
5. As Ann, choose **Check a claim**. Enter "Teens need more sleep.", pick Miriam Adler as the expert already consulted and Sleep as the subject, and choose **Find a second source**.
6. Ingrid Solheim and Kwame Boateng are suggested as independent. Priya Nair and Tomás Reyes are set aside, each with a drawing of how they share a source with Adler. Hannah Lowe is "not yet traced", since she has no recorded sources.
7. Choose **Request an introduction** under Solheim, and then **Send request**.
8. In your first window, open **Requests** and choose **Grant**.
9. Ann's claim now shows solheim@experts.example and +1 202 555 0103.

The person already consulted needn't be on the list. A checker can enter them on the claim, and an editor then traces them, by confirming their sources. To find out who rang or wrote, search under **Experts** for four or more digits of their number, or for a part of their address that has the "@". NOTES.md has the full rules.

## What's proved
The proofs are about what the server saves and replies, and about how the page matches an address or a number. They trust Stet's store and its sign-in, and take the ranks in src/roles.stet as given. They say nothing of a call that panics, or of how long one takes.

- **Independence.** Two experts are called independent exactly when both have recorded sources, and those don't meet at any depth or through any loop. An unlisted person also has to have been traced, and to have a different name.
- **Suggestions.** A claim's suggestions have every willing expert on its subject, apart from the one consulted, and nobody else. A connection or a map has only links that are on record. A claim is "Introduced" exactly when one of its granted requests is for an expert who is still independent.
- **Contact details.** A checker is sent an expert's details only if someone else granted their own request for that expert, who is still willing. A query that reads details gives no hint of those that its user may not see. Among the details that they may see, a search matches exactly the addresses that contain it, or the numbers that have its digits in a row.
- **Claims.** A claim, its unlisted person, its suggestions and its requests go only to its checker or an editor, and mail about them is only written for those people. No claim makes any difference to the table of sources or to a source's details.
- **Requests.** A checker can ask exactly when the claim is their own and open, the expert is willing, independent and on its subject, no such request is waiting or granted, and they're under their limit. Only an editor decides, in their own name and for good. A grant needs the expert to be still willing and independent, and the checker's account not to be disabled.
- **Edits.** Only an editor changes the list, and only its checker changes a claim, apart from an editor's answer about an unlisted person. That answer has to name the person's current version, and any other change to them erases it. A claim's wording, subject and first source are fixed while it has requests, though an editor may trace the person again.
- **Links and namesakes.** A save of an expert or a source, or a checker's edit of an unlisted person, removes a link only if it names that link as taken off. A source that's relied on isn't deleted. An expert gets another's name only with an editor's confirmation, and is never given their position too.

Two rules are checked on every call instead. No two sources get the same name, and a claim that's waiting to be traced has no requests.

## What's only tested
The rules above depend on these four things, which are only tested:
- Which names, positions and subjects count as the same, and which characters in a number are dashes or can't be seen.
- The limits of 100, and the count of what a checker has waiting.
- That a form names just the links that its author took off, and shows a person's links before a save drops that person.
- That each change to an unlisted person makes a new version, and that the page answers for the one that it showed.

Anything else that isn't listed as proved is only tested too. That includes:
- What the page does with a reply, such as the drawings and the table of experts.
- That lists are sent at all, their order, and that the connection shown is the shortest.
- That a claim's text, an expert's subjects and their contact details are saved as entered.
- That no other reply, count or mail hints at contact details, a claim or a checker's address.
- Invitations, roles, and what mail says and where it goes.

The tests also compare the server with a plain model. They try people acting at once, lost replies, crashes, an earlier build's claims, and a list of 2,000 sources and 500 experts.

## Limits
**The app knows only what's on record,** so it can't find a link that nobody has entered.

**It knows experts and sources only by their names.** It ignores punctuation, case, and Latin and Greek accents, but it misses these, and each can give a false "independent":
- A title, an initial or another order makes another name, as in "Dr. Ingrid Solheim", "I. Solheim" or "Solheim, Ingrid".
- So does an abbreviation or a symbol, as in "WHO" or "&", and so does joining two words, as in "OBrien" for "O'Brien".
- So do other letters, as in "Mueller" and "Müller", and other accents in any other alphabet.
- An editor can wrongly confirm that one person is two.

It also takes some different names for one, such as "C" and "C#", so add a word to tell them apart. An expert who has an unlisted person's name can't be asked for on that claim, even if they're a true namesake.

**Contact details**
- A checker's search for details that they may not see just says "No results", so they should ask an editor.
- A number in full-width digits isn't found.
- The search doesn't guess at a country code or a leading 0, so "020 7946 0958" doesn't find "+44 20 7946 0958". The last few digits are the safest search.
- An email address with an accent or any other letter beyond a to z is refused, even in an invitation. Ask for another, or enter the domain's xn-- form, which is then what the search finds.

**Claims and requests**
- The list of claims doesn't flag a closed claim whose experts were later joined. Only its request's card does.
- Rewording a claim that was sent back doesn't return it to the queue. The checker has to change what they entered about the person.
- A request can still be granted after its expert is taken off the subject.
- A long web address isn't wrapped when it's a story or a source's name, and runs out of its card.

## Changing it
Read AGENTS.md and NOTES.md first. `stet run --watch` shows your edits as you make them, on port 8081, so put that port in any link that it prints. A few of the tests need Chromium.

    stet prove --thorough && stet test --thorough --scripts    # before each change lands
    stet accept                                                # after a saved type changes

The server is in src/. Start with records.stet and state.stet for the data and its rules, access.stet for who may see what, independence.stet for the verdict, and contacts.stet for contact details. Each `spec fn` says what a reply has to mean, and is only for the proofs. The page is in site/src/, and starts in app.stet. Both sides use what's in share/.

The page uses Stet's look, data tables, comboboxes, dialogs, menus, tabs, toasts and zoomable frame. It leaves out extra/tree_view, since sources join and loop, and a tree would hide just that. So the two drawings are written by hand. It leaves out widgets/tooltips too, since its only hints repeat what a click shows. Compare picks experts with plain selects, which tie straight to the address, where the combobox's selects need a form.

## Putting it online
Stet's pages are experimental, and `stet doc KNOWN.pages` lists their known bugs.

For a hosting service, run `stet release --verify --target x86_64-linux-gnu` and then `stet deploy docker`, which adds a Dockerfile and out/backup. Ship everything in out/, and give it these settings. `stet doc DEPLOY BACKUPS` has the rest.
- HOST=0.0.0.0 serves other machines, and PORT is 8080 by default. HOSTS lists the names that people call it by, separated by commas, such as notes.example.com or a router's nas.lan or nas.fritz.box. The server refuses any other, apart from an address or a local name such as localhost.
- STET_BEHIND_PROXY=https says that a proxy in front of it handles TLS. With no proxy, as on a local network, set it to `none`. Passwords and cookies then travel unencrypted.
- DATA is the folder that it saves in, which has to be on a disk that lasts. After the first start, set DATA_THERE=1, so that it won't start empty if that disk is missing. Back it up with `out/backup --from FOLDER --to NEW_FOLDER`, and never with cp.
- ADMIN_EMAIL and ADMIN_PASSWORD add an admin, and nobody can sign in until there has been one. Use an address that's yours, since its mail can reset the password. Any admin can demote or disable another. If no admin can sign in, a new address adds another.
- SMTP is the mail relay's HOST:PORT, and SMTP_LOGIN is user:password@HOST if it needs a login. MAIL_FROM is the sender's address, and SITE_URL is where a mail's links lead.

## Upgrading
This build saves claims in a new form, which builds from before unlisted first sources can't read. So take a backup before you upgrade, since going back needs one.

Earlier builds let in names that differed only in punctuation, accents, spacing or a Turkish or Greek capital. So before you upgrade, take a backup, start this build on a copy of it, and deal with any such pairs:
- **Sources.** This build won't start on data that has such a pair. It changes nothing, and logs up to ten of their ids at a time. So open /sources/ID in the earlier build, move the links to and from one over to the other, and delete it. Renaming one is enough only if they're really two sources.
- **Experts.** Both stay, and can still be called independent of each other, so look through the list for anyone who is on it twice. Give one entry all their sources, and delete the other. If a fact-check names it, give it the same sources too, and mark it as not willing.
- **Subjects and unlisted people** need nothing. Matching subjects become one, and an expert whose name now matches an unlisted person's becomes "May be the same person", which flags any request for them.

In Chromium, earlier builds also rewrote an address whose domain had an accent or ß. Search under Experts for "@xn--" to find most of those with an accent. One whose ß became "ss" can't be told from any other, so check such addresses against your mail.
