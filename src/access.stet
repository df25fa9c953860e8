// Who may see and do what. Queries and mutations don't test the user themselves. Everyone who is
// signed in may read the experts and the sources, and any other row comes from these functions.
import server/backend { User }
import ./roles { Role }

pub fn is_editor(user: User) -> Bool { user.role >= Role.editor.rank() }
pub fn is_admin(user: User) -> Bool { user.role >= Role.admin.rank() }
