// The companies that the team sells to. Everyone sees their names, so that two reps who sell to one
// company share its contacts.
import calls { Edit }
import unicode
import server/backend { Tx, User }
import ./access
import ./history
import ./naming
import ./state { Customer, State }

pub type Name = state.Name

export query names(_user: User, db: State) -> List<Text> {
  db.customers.all_by(it => it.name).map(row => Text(row.value().name))
}

export mutation rename(
  user: User,
  edit db: State,
  edit tx: Tx,
  deal_id: Text,
  name: Edit<Name>,
) -> Name {
  file = access.deal(db, user, deal_id, :change)
  id = file.deal.customer_id

  // The store's rule about renaming looks for this deal in the index.
  prove db.deals.count_by(it => it.rep_and_customer, (file.rep_id, id)) > 0

  old_name = name_of(db, id)
  new_name = name.over(old_name)
  if new_name == old_name { return new_name }

  naming.check_is_readable(new_name)
  if id_with_name(db, new_name) is some(holder) and holder != id {
    fail calls.invalid("Another customer has that name.")
  }

  before = history.mark_customers_deals(db, id, db.today(tx.now))
  db.customers.put(id, Customer { name: new_name })
  history.record(edit db, edit tx, :each(before), "renamed the customer {old_name} to {new_name}")
  new_name
}

fn id_with_name(db: State, name: Str) -> Text? {
  if db.customers.find(it => it.name, unicode.name_key(name)) is some((id, _)) { return id }
  db.customers.all_with_key(it => it.look, naming.key(name)).keys().first()
}

pub fn name_of(db: State, id: Str) -> Name {
  db.customers.get(id)?.name else panic("a customer is never removed")
}

// Returns the id of the customer with this name, who is added if there's none.
pub fn find_or_add(edit db: State, edit tx: Tx, name: Name) -> Text {
  naming.check_is_readable(name)
  if id_with_name(db, name) is some(found) { return found }

  id = tx.new_id()
  db.customers.insert(id, Customer { name })
  id
}
