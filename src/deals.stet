// Opening, changing and closing a deal. Nothing here has a say in its stage.
import calls { Edit, Seen }
import server/backend { Tx, User }
import server/private_rows { Private }
import ../share/entry_words
import ../share/standing
import ./access { DealFile }
import ./account
import ./customers
import ./history
import ./people
import ./state { Deal, State }

pub type Name = state.Name
pub type Dollars = state.Dollars
pub type Status = state.Status

pub data Details { title: Name, value: Dollars }

// What's shown of a deal wherever it appears.
pub data Heading {
  id: Text,
  customer: Name,
  details: Details,
  rep_id: Text,
  rep: Text,
  status: Status,
}

pub fn heading(db: State, file: DealFile) -> Heading {
  Heading {
    id: file.id,
    customer: customers.name_of(db, file.deal.customer_id),
    details: Details { title: file.deal.title, value: file.deal.value },
    rep_id: file.rep_id,
    rep: account.name_of(db, file.rep_id),
    status: file.deal.status,
  }
}

export mutation open(
  user: User,
  edit db: State,
  edit tx: Tx,
  customer: Name,
  title: Name,
  value: Dollars,
) -> Text {
  customer_id = customers.find_or_add(edit db, edit tx, customer)
  id = tx.new_id()
  db.deals.insert(id, Private(user.id, Deal { customer_id, title, value }))
  history.record(edit db, edit tx, :unmoved(id), "opened the deal")
  id
}

export mutation update(
  user: User,
  edit db: State,
  edit tx: Tx,
  id: Text,
  change: Edit<Details>,
) -> Details {
  file = access.deal(db, user, id, :change)
  details = change.over(heading(db, file).details)
  edited = Deal { ..file.deal, title: details.title, value: details.value }
  db.deals.put(id, Private(file.rep_id, edited))
  if edited.value != file.deal.value {
    (from, to) = (file.deal.value.with_commas(), edited.value.with_commas())
    history.record(edit db, edit tx, :unmoved(id), "changed the value from ${from} to ${to}")
  }

  proof state.no_deal_moves(old db, db, db.today(tx.now))
  details
}

pub type Outcome = won | lost

export mutation close(
  user: User,
  edit db: State,
  edit tx: Tx,
  seen: Seen<Heading>,
  outcome: Outcome,
) {
  file = access.deal(db, user, seen.value.id, if outcome is :won { :win } else { :change })
  seen.check_unchanged(heading(db, file))
  today = db.today(tx.now)
  evidence = file.evidence(db, today)
  if outcome is :won and not standing.is_at_last_stage(db.playbook, evidence) {
    fail calls.invalid(
      "A deal can be won only while current contacts have confirmed every fact, and their word hasn't expired."
    )
  }

  (status, ending) = match outcome {
    :won => (Status.won, Text("won, at {db.playbook[db.playbook.size - 1].name}"))
    :lost => (Status.lost, Text("lost"))
  }

  db.deals.put(file.id, Private(file.rep_id, Deal { ..file.deal, status }))
  history.record(edit db, edit tx, :unmoved(file.id), "closed the deal as {ending}")
  proof state.no_deal_moves(old db, db, today)

  // The store's rules about wins look at just this deal, whose evidence they find the same.
  prove every id: Text {
    if db.deal(id)?.status == :won and (old db).deal(id)?.status != :won {
      outcome is :won and id == seen.value.id
    }
  }

  prove if outcome is :won { db.is_at_last_stage(seen.value.id, today) } by {
    state.evidence_agrees(db, seen.value.id, :current, evidence)
  }
}

export mutation reopen(user: User, edit db: State, edit tx: Tx, seen: Seen<Heading>) {
  file = access.deal(db, user, seen.value.id, :reopen)
  seen.check_unchanged(heading(db, file))
  db.deals.put(file.id, Private(file.rep_id, Deal { ..file.deal, status: :open }))
  history.record(edit db, edit tx, :unmoved(file.id), entry_words.reopening)

  // The store's rules about closed deals and wins need to be told that just this has changed.
  spec id = seen.value.id
  prove db.deals.differs_only_at((old db).deals, id)
  prove (old db).deal(id) is some(closed) and db.deal(id) == Deal { ..closed, status: :open }
  prove db.deals.row(id)?.owner == (old db).deals.row(id)?.owner
}

export mutation hand_over(
  user: User,
  edit db: State,
  edit tx: Tx,
  seen: Seen<Heading>,
  rep_id: Text,
) {
  file = access.deal(db, user, seen.value.id, :hand_over)
  seen.check_unchanged(heading(db, file))
  if rep_id == file.rep_id { return }

  access.check_new_rep(user, rep_id)
  is_active = tx.members.get(rep_id) is some(member) and people.can_sign_in(member)
  if not is_active { fail calls.invalid("Choose someone who can sign in.") }

  db.deals.put(file.id, Private(rep_id, file.deal))
  (name, address) = (account.name_of(db, rep_id), account.address_of(tx.members, rep_id))
  history.record(edit db, edit tx, :unmoved(file.id), entry_words.handover(name, address))

  // The store's rules about wins need to be told that this is none.
  prove every id: Text { db.deal(id)?.status == (old db).deal(id)?.status }
  proof state.no_deal_moves(old db, db, db.today(tx.now))
}
