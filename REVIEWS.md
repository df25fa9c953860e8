# Reviews

Bugs 1 to 8 below have since been fixed. So have the gaps about a pasted number's dashes and marks,
about Kaʻai, and about two editors who each add a source. NOTES.md now settles what Cancel does, and
whom a checker can find by address or number.

## 2027-01-08, of a31082d

I read the server and the page, and tried them in scenes and on the built server in Chromium. Apart
from the bugs below, these held:
- 25 claims over 1,000 experts and 2,000 randomly linked sources agreed with a separate calculation.
  The slowest reply took 0.2 s, and its screen 2.4 s.
- 200 random searches found the right addresses and numbers. Four differed in what their words
  found, where I saw the table not split words at a figure space (U+2007).
- A visitor and another checker got nothing private, nor did the next person at the same browser.
- 60 races of two requests and then a grant, a refusal and a withdrawal each had one winner.
- A kill and a restart, a lost reply, Compare on a slow or dead network, forms that someone else
  overtook, and invitations that were disabled or outranked.

### Bugs, worst first
Each starts from the sample, as an editor.

**1. Names that differ only in their quotation marks count as two, and give a false "Independent".**
- Input: edit Miriam Adler, and record a new source, `The “Sleep Debt” report`. Edit Ingrid Solheim,
  and record `The ‘Sleep Debt’ report`, as a British paper would print it. Compare the two.
- Right: the second name is refused. NOTES.md says that names are the same if they differ only "in
  the kind of apostrophe, quotation mark or dash", and that no two sources have the same name.
- Seen: "Relies on" doesn't offer the first source for the second spelling, and both are saved.
  Compare says "Independent. Their recorded sources never meet.", and a request for Solheim on a
  claim that consulted Adler is accepted and granted.
- Also saved as two sources: `"` and `'`, `“x”` and `「x」`, `'b'` and `‹b›`, `'` and `′` or `＇`, and
  `-` and `－`. `Robert 'Bob' Hale` is saved beside `Robert "Bob" Hale`, with the same position.

**2. A Turkish name in another case counts as another person, who can be her own second source.**
- Input: add `Ayşe Yılmaz`, Professor, on Sleep, relying on Forty Meadows field count. Then add
  `AYŞE YILMAZ`, Professor, relying on Arctic Wristband Trial. Or enter that as a claim's unlisted
  first source, and trace her to Later Bells study (2019).
- Right: NOTES.md says that names are the same if they differ only in case. So the second entry is
  refused, and on the claim the listed expert is "May be the same person", as `Ann Lee` is for
  `ANN LEE`.
- Seen: the second entry is saved with no question, and the two are called independent. On the
  claim, Ayşe Yılmaz is suggested as independent of AYŞE YILMAZ.
- The same goes for `İpek Demir` and `ipek demir`, and the sources `İzmir Institute` and
  `İZMİR INSTITUTE` are both saved.

**3. Escape throws away a source's form without asking.**
- Input: under Sources, choose Add a source, and type a name and a note. Type `Arc` under "Relies
  on". Press Escape to close its list, and then once more. In Edit source, after a source has been
  picked, one press is enough.
- Right: the page asks first. NOTES.md says that it asks before leaving a source's form with unsaved
  changes.
- Seen: the dialog closes with no question. When it's opened again, what was entered has gone.

**4. An address with an accent in its domain is saved as other text, and isn't found by what was typed.**
- Input: in Chromium, change Hannah Lowe's email to `lowe@uni-köln.example`, and save. Search under
  Experts for `lowe@uni-köln.example`.
- Right: either the search finds her, since that's the address that she was given and writes from,
  or the form says that it can't take that address.
- Seen: the save succeeds, her page shows `lowe@xn--uni-kln-e1a.example`, and the search finds nobody.
  `nair@straße.example` is saved as `nair@strasse.example`, which is another domain.

### Gaps for the owner to decide
These are deliberate or already written down. I saw each one, and each could hurt a user.
- **A checker can't identify most callers.** Without a grant, "555-0103" gives "No results. Try other
  words, or fewer filters." That guards the details, but the page doesn't say so, and the checker
  may conclude that the caller isn't on the list. It's the open question in NOTES.md.
- **A pasted number can find nobody.** That happens with en dashes (`202–555–0103`), no-break hyphens,
  or the invisible direction marks that some address books copy around a number, which then looks
  just like one that's found. A number recorded in full-width digits is never found.
- **A title defeats the check for namesakes.** With an unlisted `Dr. Ingrid Solheim` traced to other
  sources, the listed Ingrid Solheim is suggested as independent, though their positions are the
  same too. So is `Leilani Ka'ai` for `Leilani Kaʻai`. README.md warns of other spellings.
- **Two editors who each add a source to one expert can't keep both.** The second is offered "Keep
  mine" or "Use theirs", and isn't shown what theirs is. With Solheim, "Keep mine" removed the other's
  link to Later Bells study (2019), which was all that joined her to Adler.
- **A closed claim isn't flagged in the list of claims** when a later link joins its two experts. It
  still says just "Confirmed", and the warning is only on its request's card.

## 2027-01-08, a second review, of bec07e0

The code is the same as above, so those bugs stand. I tried what that review didn't, on the built
server and in Chromium. Apart from the bugs below, these held:
- Mail through an SMTP relay on this machine. One editor's missing or full mailbox delayed nobody
  else's mail. After a hung relay and a kill, all 30 waiting mails arrived.
- A journal that was cut in half, emptied or altered. The server either refused to start or had every
  claim.
- A double click on Grant, a card that moved under the pointer, a half-typed note while the queue
  changed, Back with a dialog open, and a held Backspace in "Relies on". None hit the wrong record.
- An editor who was demoted with six tabs open lost the claims and contact details, even by Back. A
  screen that was offline said so, and caught up.
- One checker's 3,000 claims and 500 waiting requests, over 2,000 sources with up to 15 links each.
  Requests opened in 3.4 s, and that checker's first screen in 7.8 s.

### Bugs, worst first
Each starts from the sample, as an editor. The first two are further cases of the rule that bugs 1
and 2 above break.

**5. A title whose dash is set with spaces counts as another source, and gives a false "Independent".**
- Input: give Miriam Adler a new source, `Sleep Debt—A Review`. Edit Ingrid Solheim, and record
  `Sleep Debt – A Review`, as a British paper would print it. Compare the two.
- Right: the second name is refused. It has the same words, and NOTES.md says that the kind of dash
  and the amount of space around the words don't count. `CafeStudy` differs by being another word.
- Seen: "Relies on" offers nothing for the second spelling, and both are saved. Compare says
  "Independent. Their recorded sources never meet." `J. R. Hale` and `J.R. Hale` are two names too.

**6. A Greek name in capitals counts as another person, who is independent of herself.**
- Input: add `Ελένη Παππά`, Professor, on Sleep, relying on Forty Meadows field count. Then add
  `ΕΛΕΝΗ ΠΑΠΠΑ`, Professor, relying on Arctic Wristband Trial.
- Right: the second is refused, since the names differ only in case. Greek drops its accents in
  capitals, so that's how her name is written in them.
- Seen: it's saved with no question, and the two are called independent.

**7. A map runs two solid arrows together, and so shows links that aren't on record.**
- Input: edit Hannah Lowe, and pick these in order: Later Bells study (2019), National Time Diary
  Survey, Office of Household Statistics, Northfield Teen Sleep Cohort. Save, and look at her map.
- Right: it shows that Later Bells relies on the Cohort, and the Survey on the Office. NOTES.md says
  that every connection that's drawn is made of links that are on record.
- Seen: the two arrows join into one line, which has a head at each of the Office and the Cohort. So
  Later Bells seems to rely on the Office, which would join Adler to Boateng, whom the app calls
  independent. With the two links swapped on record, the map looks the same. NOTES.md promises
  separate lines only for a dashed arrow and a solid one, but this map can't be read rightly.

**8. A checker who changed only the story is asked about the sources, and can undo a tracing.**
- Input: Ann has a claim whose unlisted person relies on Later Bells study (2019). She opens Edit,
  turns off "My first source isn't on the list", and types a story. The editor now traces the person
  to Later Bells and Arctic Wristband Trial. Ann turns the switch on again, and saves.
- Right: the story is saved and the tracing stays, as it does on a second Save if she never touches
  the switch. She changed nothing about the person.
- Seen: the form still shows only Later Bells, and says "Unlisted relies on: This changed while you
  were editing", without showing the change. "Keep mine" and Save erase the tracing, and the link to
  Arctic Wristband Trial that joined the person to Solheim.

### Gaps for the owner to decide
I saw each one. They look deliberate or are small, and each could hurt a user.
- **Cancel drops a filled form with no question,** and Back doesn't restore it. I saw that in an
  expert's form and a claim's. NOTES.md says that the page asks before leaving one.
- **A claim that was sent back stays out of the queue if only its wording is mended.** An editor's
  reason may ask for just that. The page says to edit the person, but not that nobody is now waiting
  to answer.
- **Yesterday can be set as a due date,** until noon UTC today, which in Auckland is all day. The
  claim at once says "Was due". NOTES.md says that the date can't be set in the past.
- **A request can be granted after its expert is taken off the claim's subject.** Its card gives the
  editor no warning, and the claim becomes "Introduced".
- **A web address as a story or a source's name isn't wrapped.** It runs out of its card under
  Requests, and makes the page scroll sideways, even at 1,280 pixels.
