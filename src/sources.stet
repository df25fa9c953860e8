// The studies and organizations that experts rely on.
import fields
import server/backend { User }
import ./records { SourceKind }
import ./state { State }

pub data SourceRow { key id: Text, name: Text, kind: SourceKind }
pub SourceRow is fields.Fields

export query list(_user: User, db: State) -> List<SourceRow> {
  db.sources.all()
    .to_list()
    .map(((id, source)) => SourceRow { id, name: source.name, kind: source.kind })
}
