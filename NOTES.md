# Notes

## Open questions for the owner
- **Is an expert with no recorded sources independent?** The brief would allow it, since nothing
  meets. We say "can't tell" instead, and introduce nobody on that basis.
- **What if the expert already consulted isn't on the list?** An editor has to add them first, since
  their sources have to be on record. They can be listed as not taking requests.
- **May an editor decide their own request?** We allow it. They can read the contact details anyway,
  and a magazine may have only one editor. The decision shows who made it.

## Rules that must always hold
Who may see and do what:
- A visitor sees only the sign-in form. Nobody gets an account without an invitation.
- A fact-checker reads the list of experts and sources, enters claims, and asks for introductions.
  They never see another checker's claims or requests.
- A research editor can do all that. They also keep the list, read every claim, request and contact
  detail, grant or refuse requests, and invite or disable checkers.
- An admin is an editor who also gives out roles.

Independence:
- Two experts are never called independent if their recorded sources meet at any depth, even when
  the links contain a loop.
- Every connection that's drawn is made of links that are on record.
- An introduction is only asked for, and only granted, while the expert is willing and is
  independent of the one already consulted.

Contact details and requests:
- A checker sees an expert's contact details only after an editor grants that checker's request.
- Only an editor grants or refuses a request, in their own name. A decision is never changed or
  erased.
- Only its checker changes a claim, or makes or withdraws a request for it.
- A claim's wording can't change once an editor has been asked about it.

The list:
- Only an editor changes the experts, their contact details or the sources.
- Nothing relies on a source that isn't on the list, so deleting one can't hide a connection.
- No two sources have the same name.
