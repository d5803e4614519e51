// The companies that the team sells to. Everyone sees their names, so that two reps who sell to one
// company share its contacts.
import unicode
import server/backend { Tx, User }
import ./state { Customer, Name, State }

export query names(_user: User, db: State) -> List<Text> {
  db.customers.all_by(it => it.name).map(row => Text(row.value().name))
}

pub fn name_of(db: State, id: Str) -> Name {
  db.customers.get(id)?.name else panic("a customer is never removed")
}

// Returns the id of the customer with this name, who is added if there's none.
pub fn find_or_add(edit db: State, edit tx: Tx, name: Name) -> Text {
  if db.customers.find(it => it.name, unicode.name_key(name)) is some(found) { return found.0 }

  id = tx.new_id()
  db.customers.insert(id, Customer { name })
  id
}
