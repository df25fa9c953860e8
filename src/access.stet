// Who may see and do what. Queries and mutations don't test the user themselves. Everyone who is
// signed in may read the experts and the sources, and any other row comes from these functions.
import calls
import server/backend { User }
import server/private_rows
import ./records { Contact }
import ./roles { Role }
import ./state { State }

pub fn is_editor(user: User) -> Bool { user.role >= Role.editor.rank() }
pub fn is_admin(user: User) -> Bool { user.role >= Role.admin.rank() }

pub fn check_is_editor(user: User) {
  if not is_editor(user) { fail calls.forbidden("Only an editor can do that.") }
}

pub fn contact(db: State, user: User, expert_id: Str) -> Contact? {
  claim if result is not none { user.role >= Role.editor.rank() }

  if not is_editor(user) { return none }
  stored = try db.contacts.get(expert_id)
  copy try stored.read(private_rows.read_as(expert_id))
}
