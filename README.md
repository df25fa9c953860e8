# Second Source

A magazine's expert finder. It introduces a fact-checker to a second source whose knowledge doesn't trace back to the first.

Editors keep a list of experts, and of the studies and organizations that they rely on. A checker enters a claim and the expert they've already consulted. The app suggests independent experts on that subject, and draws how each of the others is connected. The checker asks for an introduction, and sees the contact details once an editor grants it. NOTES.md has the rules.

The person already consulted needn't be on the list. The checker can enter them on the claim, where only that checker and the editors see them. An editor then traces them, by confirming their sources, and until then nobody is called independent of them.

The app knows experts and sources only by their names. Two names are the same if they have the same words in the same order, whatever their punctuation, their case or their Latin and Greek accents. It stops a name that's already listed, but it doesn't notice these, and each can give a false "independent":
- A title, an initial or another order, as in "Dr. Ingrid Solheim", "I. Solheim" or "Solheim, Ingrid".
- An abbreviation or a symbol for a word, as in "WHO" for "World Health Organization", or "&" for "and".
- Words that are joined in just one of the two, as in "OBrien" and "O'Brien", or "US" and "U.S.".
- Other letters, as in "Mueller" and "Müller", another alphabet, or other accents in any alphabet but Latin and Greek.
- One person whom an editor confirms to be two.

Names that differ only in punctuation or accents are one even when they shouldn't be, as with "C" and "C#". Add a word to tell such sources or subjects apart.

The app errs toward caution for an unlisted person too. A listed expert with the same name is shown as "May be the same person", and can't be asked for on that claim. Nobody can overrule that, so a true namesake is lost as a second source.

To find out who rang or wrote, search under Experts for four or more digits of their number, or for a part of their address that has the "@". An editor can find any expert that way, and a checker only those whose contact details they may already see. Only digits are compared, and the app doesn't guess at a country code or a leading 0, so "020 7946 0958" doesn't find "+44 20 7946 0958". The last few digits are the safest search. A pasted number may have any kind of dash in it, and characters that can't be seen.

An expert's email address is saved as it was typed. One with an accent, ß or any other letter beyond a to z, such as nair@straße.example, is refused with that reason, and so is an invitation to one. Ask for another address, or enter the domain's xn-- form, which is then what the search finds.

## Starting it
It's written in Stet, and its tests and `stet run --watch` need Node 22.15 or later. A few tests need Chromium too.

    ADMIN_EMAIL=you@example.com ADMIN_PASSWORD=a-long-password stet run --watch

Sign in at http://127.0.0.1:8081 with those. To try it, choose **Load sample data** under Experts, and check a claim on Sleep for which you've consulted Miriam Adler. Invite others under **People**, in the account menu. With no mail settings, their links are printed. The server also starts with no settings at all, but nobody can sign in until it has had an admin.

    stet prove --thorough && stet test --thorough --scripts    # before each change lands
    stet accept                                                # after a saved type changes

## What's proved
The proofs are about what the server saves and replies, and about how the page matches an address or a number. They cover only what's on record, so a link that nobody has entered can't be found. They trust Stet's store and its sign-in, and take the ranks in src/roles.stet as given. They say nothing of a call that panics, or of how long one takes.

Several rules below share these gaps, which are only tested:
- Which names, positions and subjects count as the same. That's tried on every character in Unicode's lists of spaces, punctuation, cases and accents.
- The limits of 100: both that number, and the count of what a checker has waiting.
- That what's entered is saved unchanged. That's proved only of an expert's name, position, willingness and sources, a source's links, an unlisted person's sources after an edit or a tracing, a request, and whether it's granted or refused. So it isn't proved of the rest of a claim, or of an expert's subjects or contact details.
- The position, subjects and sources that are sent beside a listed expert's name.

**Independence**
- Two experts are called independent exactly when both have recorded sources, and those don't meet at any depth or through any loop. That holds in the suggestions, in Compare and on a request's card. Following the links always comes to an end.
- The same goes for an unlisted first source, except that an editor also has to have traced them, and the expert's name has to differ. An expert whose name matches is "May be the same person", whatever their sources. Any other whose sources meet theirs is set aside, even before the tracing.
- A claim's suggestions have every willing expert on its subject, apart from the one consulted, and nobody else. Their order, and that nobody comes twice, are only tested.
- A claim is "Introduced" exactly when one of its granted requests is for an expert who is still independent. The other stages are only tested.
- A connection follows recorded links from each expert to the same source, and names each source rightly. That it's the shortest is only tested.
- A map has its people, the sources that they reach and the recorded links from those, and nothing else. It marks just the sources that both reach. Where the boxes and the lines go is only tested, including that a line leads only to what its box relies on.
- When an expert or a source is saved, or a checker edits an unlisted person, a link is removed only if the save names it as taken off. Every link that the form says it showed is saved, and no other is added. That a form names just the links that its author took off is only tested. A checker who picks a listed expert instead drops the person with all their links, and it's only tested that the form shows those first.
- When an unlisted person is traced, they get just the links that the server was sent.

**Namesakes**
- An expert is only added under a name that others have, or renamed to it, if the editor confirms that each of those is a different person.
- The check for namesakes refuses a save only if that confirmation is missing, or if the expert would get another's position too. So it never refuses an edit that keeps the name and the position. That the save then goes through is only tested.

**Contact details**
- A checker is sent an expert's contact details only if their own request for that expert was granted by someone else, and the expert is still willing. Then the expert's page and the granted request's card are sent them, and they're that expert's own.
- A query that reads contact details gives no hint of those that its user may not see, even by its order or a refusal. That other queries, saves and mail give no hint is only tested.

**Who sees a claim**
- A claim, its unlisted person, its suggestions, its maps and its requests' cards go only to its checker or an editor.
- No claim makes any difference to the table of sources or to a source's details. Only an editor is sent the claims whose unlisted person relies on a source. That nothing else hints at a claim, such as the count under Requests, is only tested.
- Each request's card identifies the right checker, and the list of checkers' email addresses for those cards goes only to an editor. That the editor is shown the right address, and that no other reply gives one to a checker, are only tested.
- A mail about a request or a claim is only written for someone who is its checker or an editor at the time of sending. Looking up their account, addressing the mail and keeping an unlisted person's name out of it are only tested.

Only the functions listed in src/main.stet can open contact details or a claim, and the compiler checks that. But new code could still leak them in two ways: by comparing an unopened row with a guess, or by searching the indexes of claims. Those hold each claim's checker, its listed first source or an unlisted one's sources, and whether it's waiting to be traced.

**Searching by address or number**
- The page is sent the address and the number of every expert whose details its user may see, and of nobody else. Each is that expert's own.
- Among those, a search with an "@" matches exactly the addresses that contain it, ignoring case and the spaces around it. A search of four or more digits, with nothing else but spaces, dashes, unseen characters and + . ( ), matches exactly the numbers that have those digits in a row. No other search matches an address or a number. Which characters are dashes or unseen is only tested.
- Each match is that expert's own address or number, as it's on record.
- The table is only tested: that it shows each match in the right row, still has everyone whom the search's words find, and lists nobody twice.

**Requests**
- A request is accepted exactly when all of these hold. The claim is the checker's own, and is open. The expert is willing, independent and on its subject. No request for them on that claim is waiting or granted. The checker has fewer than 100 requests waiting.
- A decision is accepted exactly when an editor makes it on a waiting request, and either refuses with a reason, or grants while the expert is willing and independent and the checker's account isn't disabled.

**Tracing**

An unlisted person has a version, and an editor's answer says which version it's about.
- A tracing is accepted exactly when an editor gives it for the current version, with at least one source, and all its sources are listed. It changes nothing else in the claim, or in any other.
- Sending back is accepted exactly when an editor gives a reason for the current version, and the claim is open and has no answer yet.
- The page is sent the person's own name, position, sources, note and version.
- That each change makes a new version, and that the page answers for the one that it showed, are only tested. So it's only tested that an answer from an out-of-date screen is refused.

**No change that the server can make breaks these rules,** which the store checks as well:
- Only an editor changes the experts, their contact details, the sources or someone else's name.
- No expert is given both the name and the position of another, though two whom an earlier build saved so may keep theirs.
- Only its checker changes a claim, or makes or withdraws a request for it. The one exception is an editor's answer about an unlisted person, which may set that person's sources.
- Only an editor traces a person or sends a claim back, in their own name. Any other change to the person erases that answer.
- Only an editor decides a request, in their own name, and a decision is never changed or erased.
- When an introduction is asked for or granted, the expert is willing, and independent of the first.
- No request is granted while its checker's account is disabled.
- A claim's wording, subject and first source don't change while it has requests, except that an editor may trace an unlisted one again.
- No request takes its checker past 100 waiting ones, and no claim takes them past 100 waiting to be traced.
- No link is made to a missing source, and a source that's relied on isn't deleted, even if only by an unlisted person. Nor is an expert whom a claim or a request names.
- Each expert has contact details of their own, which are deleted with them.

## What's checked at run time
- The store refuses any change that gives two sources the same name. That leaves out names with no words, which only an earlier build could save.
- A claim that's waiting to be traced has no requests. That's checked on every call that puts one in the queue or sends one back, and the call panics if it has any.

## What's only tested
- Everything else that the page does with a reply, including both drawings.
- Invitations, roles, what mail says and how often it's sent, what the lists of experts and sources and a source's own page have in them.
- That a claim, its maps and the lists of claims, of claims to trace and of requests are sent at all, and their order and paging.
- Generated runs of unlisted people, tracings, requests, decisions, findings, links and restarts, against a plain model.
- That no reply leaks another checker's claims, unlisted people or requests. Those tests play a scene twice with a different secret, and compare all that an outsider is sent.
- Generated edits by two people at once, in each form that has links.
- Screens that are out of date, people acting at once, lost replies, crashes and restarts.
- That an earlier build's claims are read as they were.
- A list of 2,000 sources and 500 experts, with 100 claims waiting to be traced, on the built server.

## Finding your way
src/ is the server. Start with records.stet and state.stet for the data and its rules, access.stet for who may see what, and independence.stet for the verdict. unlisted.stet has a first source who isn't on the list, and reviews.stet an editor's answer about them. Each `spec fn` says what a reply has to mean, and is only for the proofs. share/ has what the page uses too: spelling.stet says which names are the same, and picks.stet how two people's edits of a list combine. site/src/ is the page, which starts in app.stet. Its contact_search.stet matches addresses and numbers, and map_layout.stet keeps the lines of a map apart.

The page uses Stet's look, data tables, comboboxes, dialogs, menus, tabs, toasts and zoomable frame. It leaves out extra/tree_view, since sources join and loop, and a tree would hide just that. So the two drawings are written by hand. It leaves out widgets/tooltips too, since its only hints repeat what a click shows. Compare picks experts with plain selects, which tie straight to the address, where the combobox's selects need a form.

## Putting it online
Stet's pages are experimental, and `stet doc KNOWN.pages` lists their known bugs.

For a hosting service, run `stet release --verify --target x86_64-linux-gnu` and then `stet deploy docker`, which adds a Dockerfile and out/backup. Ship everything in out/, and give it these settings. `stet doc DEPLOY BACKUPS` has the rest.
- HOST=0.0.0.0 serves other machines, and PORT is 8080 by default. HOSTS lists the names that people call it by, separated by commas, such as notes.example.com or a router's nas.lan or nas.fritz.box. The server refuses any other, apart from an address or a local name such as localhost.
- STET_BEHIND_PROXY=https says that a proxy in front of it handles TLS. With no proxy, as on a local network, set it to `none`. Passwords and cookies then travel unencrypted.
- DATA is the folder that it saves in, which has to be on a disk that lasts. After the first start, set DATA_THERE=1, so that it won't start empty if that disk is missing. Back it up with `out/backup --from FOLDER --to NEW_FOLDER`, and never with cp.
- ADMIN_EMAIL and ADMIN_PASSWORD add an admin. Use an address that's yours, since its mail can reset the password. Any admin can demote or disable another. If no admin can sign in, a new address adds another.
- SMTP is the mail relay's HOST:PORT, and SMTP_LOGIN is user:password@HOST if it needs a login. MAIL_FROM is the sender's address, and SITE_URL is where a mail's links lead.

This build saves claims in a new form, which builds from before unlisted first sources can't read. So take a backup before you upgrade, since going back needs one.

Earlier builds let in names that differed only in punctuation, accents, spacing or a Turkish or Greek capital. So before you upgrade, take a backup, start this build on a copy of it, and deal with any such pairs:
- **Sources.** This build won't start on data that has such a pair. It changes nothing, and logs up to ten of their ids at a time. So open /sources/ID in the earlier build, move the links to and from one over to the other, and delete it. Renaming one is enough only if they're really two sources.
- **Experts.** Both stay, and can still be called independent of each other, so look through the list for anyone who is on it twice. Give one entry all their sources, and delete the other. If a fact-check names it, give it the same sources too, and mark it as not willing.
- **Subjects and unlisted people** need nothing. Matching subjects become one, and an expert whose name now matches an unlisted person's becomes "May be the same person", which flags any request for them.

In Chromium, earlier builds also rewrote an address whose domain had an accent or ß. Search under Experts for "@xn--" to find most of those with an accent. One whose ß became "ss" can't be told from any other, so check such addresses against your mail.
