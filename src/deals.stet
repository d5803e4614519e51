// Opening and changing a deal. Nothing here has a say in its stage.
import calls { Edit }
import server/backend { Tx, User }
import server/private_rows { Private }
import ./access { DealFile }
import ./account
import ./customers
import ./state { Deal, State }

pub type Name = state.Name
pub type Dollars = state.Dollars
pub type Status = state.Status

pub data Details { title: Name, value: Dollars }

// What's shown of a deal wherever it appears.
pub data Heading {
  id: Text,
  customer: Name,
  details: Details,
  rep_id: Text,
  rep: Text,
  status: Status,
}

pub fn heading(db: State, file: DealFile) -> Heading {
  Heading {
    id: file.id,
    customer: customers.name_of(db, file.deal.customer_id),
    details: Details { title: file.deal.title, value: file.deal.value },
    rep_id: file.rep_id,
    rep: account.name_of(db, file.rep_id),
    status: file.deal.status,
  }
}

export mutation open(
  user: User,
  edit db: State,
  edit tx: Tx,
  customer: Name,
  title: Name,
  value: Dollars,
) -> Text {
  customer_id = customers.find_or_add(edit db, edit tx, customer)
  id = tx.new_id()
  db.deals.insert(id, Private(user.id, Deal { customer_id, title, value }))
  id
}

export mutation update(user: User, edit db: State, id: Text, change: Edit<Details>) -> Details {
  file = access.deal(db, user, id, :change)
  details = change.over(heading(db, file).details)
  edited = Deal { ..file.deal, title: details.title, value: details.value }
  db.deals.put(id, Private(file.rep_id, edited))
  details
}
