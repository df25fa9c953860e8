# Notes

## Open questions for the owner
None.

## Rules that must always hold
Who may see and do what:
- A visitor sees only the sign-in form. Nobody gets an account without an invitation.
- A fact-checker reads the list of experts and sources, enters claims, and asks for introductions.
  They never see another checker's claims or requests, and are sent no other account's address.
- A research editor can do all that. They also keep the list, read every claim, request and contact
  detail, grant or refuse requests, and invite or disable checkers.
- An admin is an editor who also gives out roles.
- Only a claim's checker and the editors learn anything of its unlisted first source, even by a
  count. No mail names that person.

Independence:
- Two experts are never called independent if their recorded sources meet at any depth, even when
  the links contain a loop.
- Nobody is called independent of an unlisted person unless an editor has traced that person as they
  now stand, their sources never meet, and their names differ.
- Only an editor traces a person or sends a claim back, in their own name.
- No save removes a link that its author wasn't shown, or didn't take off.
- Every connection that's drawn is made of links that are on record. A map never suggests another:
  a line from a box leads, through any joins, only to boxes that it relies on.
- An introduction is only asked for, and only granted, while the expert is willing and is
  independent of the one already consulted.

Contact details and requests:
- A checker sees an expert's contact details only after an editor grants that checker's request. A
  grant that they gave themselves, as an editor, doesn't count.
- Details that someone may not see make no difference to what their search finds. So a checker finds
  by address or number only those whose details they may already see.
- Only an editor grants or refuses a request, in their own name. A decision is never changed or
  erased.
- No request is granted while its checker's account is disabled.
- Only its checker changes a claim, or makes or withdraws a request for it. The one exception is an
  editor's answer about an unlisted person, which may set that person's sources.
- A claim's wording, subject and first source never change while it has requests, except that an
  editor may correct an unlisted person's sources.
- A checker who has 100 requests waiting can't make another, and one who has 100 claims waiting to be
  traced can't make another wait. So nobody can fill the editors' queue.

The list:
- Only an editor changes the experts, their contact details or the sources.
- Each expert has contact details of their own, even if blank, and they're deleted with the expert.
- Nothing relies on a source that isn't on the list, so deleting one can't hide a connection. That
  includes an unlisted person, traced or not.
- Names with the same words are never taken for different ones without an editor's confirmation.
- No two sources have the same name.
- No save gives an expert both the name and the position of another. Two blank positions match.
- A match by address or number only adds to those whom a search finds, and nobody is listed twice.
- An address or a number in a row is that expert's own, and matches the search.

## Other rules
- Links are followed one way, from what relies to what's relied on. Two studies aren't connected
  just because one review cites both.
- An expert with no recorded sources is "not yet traced". They aren't called independent of anyone,
  and nobody is introduced on that basis.
- The expert already consulted may be one who is listed as not taking requests.
- Verdicts follow the list as it is now. If a later link joins two experts, their request is flagged.
  A waiting one can then only be refused or withdrawn, and a granted one stays granted.
- If two experts meet in several places, the connection with the fewest links is drawn. Compare
  marks them all.
- On a map, lines from different boxes may cross but never join, and nor do a dashed and a solid one.
  A box's own lines branch at a curve or a dot. Gaps and boxes grow to make room for them.
- Sources may form a loop, but a source can't rely directly on itself.
- Two names of sources, experts or unlisted people, two positions or two subjects are the same if
  they have the same words in the same order. Each is shown as it was typed.
  - Spaces and punctuation only separate words. That includes every kind of quotation mark,
    apostrophe and dash, and | and ~. Any other symbol, such as + or €, is a word by itself.
  - Case, characters that can't be seen, and accents on Latin or Greek letters don't count. Nor do
    the strokes of đ, ħ, ł, ø and ŧ, or a full-width, raised or lowered form. I, i, İ and ı are one.
- A new name or subject needs a letter or a digit. One that was saved without stays, and can be kept
  through an edit. Such a subject can still be picked, and such sources don't clash with each other.
- "Relies on" and the other pickers offer what's listed for any such spelling of it.
- Adding an expert, or renaming one, to a name that others have is stopped, even if they aren't
  willing. The form shows them, and the editor has to confirm that each is a different person.
- Experts who already share a name and a position stay, and can be edited as long as they keep both.
- Under Subjects, what's typed is the first option. It's the listed subject if it matches one, and is
  otherwise marked as a new subject.
- A form isn't saved while "Relies on" has words in it that haven't been picked from its list.
- If someone else saves while a form is open, their changes to "Relies on" or Subjects appear in it
  beside its author's, with nothing to choose. The first Save only says that the record has changed.
- The page asks before leaving a claim's, an expert's, a source's or a tracing form with unsaved
  changes. So does Escape, before it closes a source's, a request's or a finding's dialog.
- Cancel, in any form, means discard, and asks nothing.
- An expert's email address is saved as it was typed, without any spaces around it. One that isn't
  all ASCII is refused with the reason, and so is an invitation to one.
- An expert needs a subject, and a willing one needs an email address or a phone number.
- An expert who isn't willing is never suggested, and no checker sees their contact details.
- An expert whom a claim or a request names can't be deleted.
- A checker can only ask for an expert who has the claim's subject.
- An editor may decide their own request, and the decision shows who made it.
- A grant doesn't expire, even once the claim is closed. If the expert stops being willing and later
  starts again, it works again, and shows their new details.
- A checker may have 100 requests waiting, 100 claims waiting to be traced, and any number of others.
- A refusal needs a reason. The checker may then ask again, but not while waiting or after a grant.
- Checkers may share a name, so an editor sees the checker's email address on every request's card.
- A disabled checker's waiting requests stay in the queue, and say so. They can be refused, but not
  granted until the account is enabled. Decisions that were already made stand.
- A request that's withdrawn is erased. A claim that has requests can't be deleted.
- If a claim gets a request while its form is open, Save keeps the story and the date. It drops any
  change to the wording, subject or first source, and the page says which until that's dismissed.
- A claim's due date can't be set in the past. Waiting requests are listed soonest due first.
- Recording a finding closes a claim and withdraws its waiting requests. A closed claim takes no
  edits or requests, and reopening it erases the finding.
- Editors are mailed about each request, and its checker about the answer. Mail never has a claim,
  a note or contact details in it. It only goes to someone who may still read the request.
- Mail to one person about one checker's requests and claims is limited to 100 at once, and then 100
  a day. The rest waits its turn, and is dropped if it's no longer news. A restart resets the count.
- A checker keeps the name that they were invited under. An editor can change their own.
- The sample can only be loaded while there are no experts and no sources.

The search under Experts, and no other:
- One with an "@" also finds each expert whose email address contains it, whatever the case or the
  spaces before and after it.
- One with at least four digits, and otherwise only spaces and + - . ( ), also finds each expert whose
  phone number has those digits in a row. Any kind of space counts, any kind of dash is a "-", and
  characters that can't be seen are ignored. Only 0 to 9 are digits.
- Such an expert's row has the matching address or number under their position, as it was recorded,
  even if the search finds them by their other words too. No other row has one.
- The advice on how to approach someone isn't searched.

A first source who isn't on the list:
- The checker gives a name, and optionally a position, listed sources and a note, with the same
  lengths as for an expert. The form shows any listed experts of that name, to pick instead. The
  person belongs to that claim alone.
- Until the person is traced, the claim takes no requests. Experts who meet the sources given so far
  are set aside, and the rest are "not yet traced".
- An open claim that's waiting to be traced is listed under Requests, and adds to its count. The
  soonest due come first, and then those that have waited longest. A closed one doesn't count as
  waiting, so reopening it can be refused by the limit.
- An editor traces the person by confirming at least one source, or sends the claim back with a
  reason. They may answer their own. The claim shows the latest answer, who gave it and when.
- An editor can trace the person or correct their sources at any time, even if the claim was sent
  back, has requests or is closed. Only a claim that's in the queue can be sent back.
- An answer is refused if the person has been changed or answered for since its screen was opened,
  even if they were changed back, or the answer was the same editor's in another tab. The editor can
  then start again, or keep what they've added and taken off, over the sources as they now stand.
- Turning "My first source isn't on the list" off and on changes nothing, and keeps any tracing made
  meanwhile. While it's off, the form shows the person and the sources that a save would remove.
- Any change by the checker to the name, position, sources or note erases the answer, and the claim
  waits again. The order of the sources doesn't count.
- A listed expert whose name matches the person's is "May be the same person" on that claim, whatever
  their sources. They can't be asked for or granted, and a request already made is flagged.
- A source's page shows an editor the claims whose unlisted person relies on it directly, including
  closed ones. The table of sources counts no unlisted person, even for an editor.
- Editors are mailed when a claim starts waiting, but not when one that's waiting is changed. Its
  checker is mailed about each answer, including a correction. Mail about a request leaves out the
  expert's name if it matches the person's.
