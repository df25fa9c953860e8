// The rules about claims. `State.rules` or `State.invariants` applies each one to every change.
import server/private_rows { Private }
import ./records { Claim }

pub fn unlisted_links(stored: Private<Claim>) -> List<Text> {
  opened(stored)?.unlisted()?.relies_on else []
}

pub fn opened(stored: Private<Claim>?) -> Claim? {
  row = try stored
  copy try row.read(private_rows.read_as(row.owner))
}
