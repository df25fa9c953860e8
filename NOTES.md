# Notes

## Open questions for the owner
None.

## Rules that must always hold
Who may see and do what:
- A visitor sees only the sign-in form. Nobody gets an account without an invitation.
- A fact-checker reads the list of experts and sources, enters claims, and asks for introductions.
  They never see another checker's claims or requests, and are sent no other account's address.
- A research editor can do all that. They also read every claim, request and contact detail, and
  invite or disable checkers. An admin is an editor who also gives out roles.
- Only an editor changes the experts, their contact details or the sources.
- Only an editor decides a request, traces a person or sends a claim back, and in their own name.
- Only its checker changes a claim, or makes or withdraws a request for it. The one exception is an
  editor's answer about an unlisted person, which may set that person's sources.
- Only a claim's checker and the editors learn anything of its unlisted first source, even by a
  count. No mail names that person.

Independence:
- Two experts are never called independent if their recorded sources meet at any depth, even when
  the links contain a loop.
- Nobody is called independent of an unlisted person unless an editor has traced that person as they
  now stand, their sources never meet, and their names differ.
- An introduction is only asked for, and only granted, while the expert is willing and is
  independent of the one already consulted.
- No save removes a link that its author wasn't shown, or didn't take off.
- Nothing relies on a source that isn't on the list, so deleting one can't hide a connection. That
  includes an unlisted person, traced or not.
- No two sources have the same name. An expert gets another's name only if an editor confirms that
  they're different people, and never gets their position too, even a blank one.
- A drawing shows only links that are on record. So on a map, lines from different boxes may cross
  but never join, and nor do a dashed and a solid one. A box's own lines branch at a curve or a dot.

Contact details and requests:
- A checker sees an expert's contact details only after an editor grants that checker's request, and
  while the expert is willing. A grant that they gave themselves, as an editor, doesn't count.
- Details that someone may not see make no difference to what their search finds. An address or a
  number in a result is that expert's own, and matches the search.
- Each expert has contact details of their own, even if blank, and they're deleted with the expert.
- A decision is never changed or erased.
- No request is granted while its checker's account is disabled.
- A claim's wording, subject and first source never change while it has requests, except that an
  editor may correct an unlisted person's sources.
- A checker may have 100 requests waiting, and 100 claims waiting to be traced. Whatever would make
  one more is refused, even reopening a claim, so nobody can fill the editors' queue.

## Other rules
Verdicts:
- Links are followed one way, from what relies to what's relied on. Two studies aren't connected
  just because one review cites both. A source can't rely directly on itself.
- The expert already consulted may be one who isn't willing to be introduced.
- Verdicts follow the list as it is now. If a later link or a matching name joins two people, their
  request is flagged, and a waiting one can then only be refused or withdrawn.
- If two experts meet in several places, the connection with the fewest links is drawn. Compare
  marks them all.

Names:
- Two names, positions or subjects are the same if they have the same words in the same order. Each
  is shown as it was typed, and a picker offers what's listed for any such spelling of it.
  - Spaces and punctuation only separate words. That includes every kind of quotation mark,
    apostrophe and dash, and | and ~. Any other symbol, such as + or €, is a word by itself.
  - Case, characters that can't be seen, and accents on Latin or Greek letters don't count. Nor do
    the strokes of đ, ħ, ł, ø and ŧ, or a full-width, raised or lowered form. I, i, İ and ı are one.
- A new name or subject needs a letter or a digit.
- A form shows the listed experts who have the name that was entered, even those who aren't willing.
  An editor confirms that each is a different person, and a checker may pick one instead.
- Older data may have a name or a subject with no letter or digit, or two experts with one name and
  position. An edit may keep those. Such a subject can be picked, and such sources don't clash.

Forms:
- An expert needs a subject, and a willing one needs an email address or a phone number.
- An email address is saved as it was typed, without any spaces around it, or else is refused.
- Under Subjects, what's typed is the first option. It's the listed subject if it matches one, and is
  otherwise marked as a new subject.
- A form isn't saved while "Relies on" has words in it that haven't been picked from its list.
- If someone else saves while a form is open, their changes to "Relies on" or Subjects appear in it
  beside its author's, with nothing to choose. The first Save only says that the record has changed.
- The page asks before leaving a claim's, an expert's, a source's or a tracing form with unsaved
  changes. So does Escape, before it closes a source's, a request's or a finding's dialog. Cancel
  always means discard, and asks nothing.
- The sample can only be loaded while there are no experts and no sources.

Claims and requests:
- A due date can't be set once it has passed, which is at noon UTC the next day, when it's over in
  every time zone. The badge "Was due" goes by the reader's own calendar.
- Waiting requests and claims are listed soonest due first, and then by how long they've waited.
- A refusal needs a reason, and the checker may then ask again.
- An editor may answer their own request or claim. Each answer shows who gave it and when.
- A grant doesn't expire, even once the claim is closed. If the expert stops being willing and later
  starts again, it works again, and shows their new details.
- A checker keeps the name that they were invited under, and an editor can change their own. Two may
  share a name, so an editor sees the checker's email address on every request's card.
- A disabled checker's waiting requests stay in the queue, say so, and can be refused.
- A request that's withdrawn is erased. A claim that has requests can't be deleted, and nor can an
  expert whom a claim or a request names.
- If a claim gets a request while its form is open, Save keeps the story and the date. It drops any
  change to the wording, subject or first source, and the page says which until that's dismissed.
- Recording a finding closes a claim and withdraws its waiting requests. A closed claim takes no
  edits or requests, and reopening it erases the finding.

A first source who isn't on the list:
- The checker gives a name, and optionally a position, listed sources and a note, with the same
  lengths as for an expert. The person belongs to that claim alone.
- Until the person is traced, the claim takes no requests. Experts who meet the sources given so far
  are set aside, and the rest are "not yet traced".
- A listed expert whose name matches is "May be the same person", whatever their sources.
- An open claim with no answer is waiting to be traced. It's listed and counted under Requests, and
  only then can it be sent back, with a reason.
- An editor traces the person by confirming at least one source. They can do that again at any time,
  even if the claim was sent back, has requests or is closed.
- An answer is refused if the person has been changed or answered for since its screen was opened,
  even if they were changed back, or the answer was the same editor's in another tab. The editor can
  then start again, or keep what they've added and taken off, over the sources as they now stand.
- Any change by the checker to the name, position, sources or note erases the answer, and the claim
  waits again. The order of the sources doesn't count, and nor does turning "My first source isn't on
  the list" off and on. While that's off, the form shows the person and sources that a save removes.
- A source's page shows an editor the claims whose unlisted person relies on it directly, including
  closed ones. The table of sources counts no unlisted person, even for an editor.

Mail:
- Editors are mailed about each request, and each time that a claim starts waiting to be traced. Its
  checker is mailed about each answer, including a correction.
- Mail never has a claim, a note or contact details in it, nor an expert's name that matches the
  unlisted person's. Whether someone may be sent it is decided when it's sent.
- Mail to one person about one checker's requests and claims is limited to 100 at once, and then 100
  a day. The rest waits its turn, and is dropped if it's no longer news. A restart resets the count.

The search under Experts:
- One with an "@" also finds each expert whose email address contains it, whatever the case or the
  spaces before and after it.
- One with at least four digits, and otherwise only spaces and + - . ( ), also finds each expert whose
  phone number has those digits in a row. Any kind of space counts, any kind of dash is a "-", and
  characters that can't be seen are ignored.
- Such an expert is listed once, beside those whom the search's words find. Only their rows have an
  address or a number, which is the matching one, under their position and as it was recorded.
