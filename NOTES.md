# Notes

## Open questions for the owner
None.

## Rules that must always hold
Who may see and do what:
- A visitor sees only the sign-in form. Nobody gets an account without an invitation.
- A fact-checker reads the list of experts and sources, enters claims, and asks for introductions.
  They never see another checker's claims or requests, and are sent no other account's address.
- A research editor can do all that. They also keep the list, read every claim, request and contact
  detail, grant or refuse requests, and invite or disable checkers.
- An admin is an editor who also gives out roles.

Independence:
- Two experts are never called independent if their recorded sources meet at any depth, even when
  the links contain a loop.
- Every connection that's drawn is made of links that are on record.
- An introduction is only asked for, and only granted, while the expert is willing and is
  independent of the one already consulted.

Contact details and requests:
- A checker sees an expert's contact details only after an editor grants that checker's request. A
  grant that they gave themselves, as an editor, doesn't count.
- Only an editor grants or refuses a request, in their own name. A decision is never changed or
  erased.
- No request is granted while its checker's account is disabled.
- Only its checker changes a claim, or makes or withdraws a request for it.
- A claim's wording, subject and first expert never change while it has requests.
- A checker who has 100 requests waiting can't make another, so nobody can fill the editors' queue.

The list:
- Only an editor changes the experts, their contact details or the sources.
- Each expert has contact details of their own, even if blank, and they're deleted with the expert.
- Nothing relies on a source that isn't on the list, so deleting one can't hide a connection.
- No two sources have the same name.
- No save gives an expert both the name and the position of another. Two blank positions match.

## Other rules
- Links are followed one way, from what relies to what's relied on. Two studies aren't connected
  just because one review cites both.
- An expert with no recorded sources is "not yet traced". They aren't called independent of anyone,
  and nobody is introduced on that basis.
- The expert already consulted has to be on the list, so an editor adds them first. They can be
  listed as not taking requests.
- Verdicts follow the list as it is now. If a later link joins two experts, their request is flagged.
  A waiting one can then only be refused or withdrawn, and a granted one stays granted.
- If two experts meet in several places, the connection with the fewest links is drawn. Compare
  marks them all.
- Sources may form a loop, but a source can't rely directly on itself.
- Two names of sources or of experts, two positions or two subjects count as the same if they differ
  only in case, in characters that can't be seen, in the kind of apostrophe, quotation mark or dash,
  or in the kind or amount of space around their words. "Cafe Study" and "CafeStudy" are two names.
- Adding an expert, or renaming one, to a name that others have is stopped, even if they aren't
  willing. The form shows them, and the editor has to confirm that each is a different person.
- Experts who already share a name and a position stay, and can be edited as long as they keep both.
- Under Subjects, what's typed is the first option. It's the listed subject if it matches one, and is
  otherwise marked as a new subject.
- A form isn't saved while "Relies on" has words in it that haven't been picked from its list.
- The page asks before leaving a claim's, an expert's or a source's form with unsaved changes.
- An expert needs a subject, and a willing one needs an email address or a phone number.
- An expert who isn't willing is never suggested, and no checker sees their contact details.
- An expert whom a claim or a request names can't be deleted.
- A checker can only ask for an expert who has the claim's subject.
- An editor may decide their own request, and the decision shows who made it.
- A grant doesn't expire, even once the claim is closed. If the expert stops being willing and later
  starts again, it works again, and shows their new details.
- A checker may have 100 requests waiting, and any number of claims.
- A refusal needs a reason. The checker may then ask again, but not while waiting or after a grant.
- Checkers may share a name, so an editor sees the checker's email address on every request's card.
- A disabled checker's waiting requests stay in the queue, and say so. They can be refused, but not
  granted until the account is enabled. Decisions that were already made stand.
- A request that's withdrawn is erased. A claim that has requests can't be deleted.
- If a claim gets a request while its form is open, Save keeps the story and the date. It drops any
  change to the wording, subject or first expert, and the page says which until that's dismissed.
- A claim's due date can't be set in the past. Waiting requests are listed soonest due first.
- Recording a finding closes a claim and withdraws its waiting requests. A closed claim takes no
  edits or requests, and reopening it erases the finding.
- Editors are mailed about each request, and its checker about the answer. Mail never has a claim,
  a note or contact details in it. It only goes to someone who may still read the request.
- Mail to one person about one checker's requests is limited to 100 at once, and then 100 a day. The
  rest waits its turn, and is dropped if it's no longer news. A restart resets the count.
- A checker keeps the name that they were invited under. An editor can change their own.
- The sample can only be loaded while there are no experts and no sources.
