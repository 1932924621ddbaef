// Which addresses reach the same person. Each account brings a purse, so a mailbox joins only once.
import unicode
import server/members { Members }

// Whether any other account has this one's mailbox, even an invited or disabled one.
pub fn is_shared(accounts: Members, id: Str) -> Bool {
  own = mailbox((accounts.get(id) else return false).name)
  accounts.list().items.any(other => other.id != id and mailbox(other.name) == own)
}

// Leaves out case, and everything from a + up to the @.
fn mailbox(address: Str) -> Text {
  (local_part, domain) = address.cut('@')
  unicode.fold_simple("{local_part.cut('+').0}@{domain else ""}")
}
