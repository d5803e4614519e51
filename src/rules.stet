// The tests behind `State.rules`. They can look inside anyone's deal, so none of them is public,
// apart from a spec, which never runs.
part of state

fn deal_in(stored: Private<Deal>?) -> Deal? {
  row = try stored
  row.read(private_rows.read_as(row.owner))
}

fn new_names_are_free(before: State, after: State) -> Bool {
  after.names.all_new_values(
    before.names,
    name => naming.key(name),
    key => {
      after.names.all().values().count(name => naming.key(name) == key) == 1
    },
  )
}

fn playbook_changes_are_recorded(before: State, after: State) -> Bool {
  gained = after.playbook_history.size() - before.playbook_history.size()
  gained == if after.playbook == before.playbook { 0 } else { 1 }
}

fn playbook_entries_are_signed(before: State, after: State, user_id: Str, now: Moment) -> Bool {
  after.playbook_history.all_changes(before.playbook_history, (_, _, new_row) => {
    entry = new_row else return true
    entry.user_id == user_id and entry.at == now
  })
}

fn State.sells_to(self, user_id: Str, customer_id: Str) -> Bool {
  @deals.count_by(it => it.rep_and_customer, (user_id, customer_id)) > 0
}

fn only_sellers_rename_customers(
  before: State,
  after: State,
  user_id: Str,
  by_manager: Bool,
) -> Bool {
  after.customers.all_changes(before.customers, (id, old_row, new_row) => {
    new_row is not none and (old_row is none or by_manager or after.sells_to(user_id, id))
  })
}

fn only_sellers_change_contacts(
  before: State,
  after: State,
  user_id: Str,
  by_manager: Bool,
) -> Bool {
  after.contacts.all_changes(before.contacts, (key, _, row) => {
    row is not none and (by_manager or after.sells_to(user_id, key.0))
  })
}

fn deals_keep_their_reps(before: State, after: State, user_id: Str, by_manager: Bool) -> Bool {
  after.deals.all_changes(before.deals, (_, old_row, new_row) => {
    rep_id = new_row?.owner else return false
    previous = old_row?.owner else return rep_id == user_id
    rep_id == previous or (by_manager and rep_id != user_id)
  })
}

fn deals_keep_their_customers(before: State, after: State) -> Bool {
  after.deals.all_changes(before.deals, (_, old_row, new_row) => {
    previous = deal_in(old_row) else return true
    deal_in(new_row)?.customer_id == previous.customer_id
  })
}

fn closed_deals_only_reopen(before: State, after: State) -> Bool {
  after.deals.all_changes(before.deals, (_, old_row, new_row) => {
    previous = deal_in(old_row) else return true
    if previous.status is :open { return true }

    deal_in(new_row) == Deal { ..previous, status: :open } and new_row?.owner == old_row?.owner
  })
}

fn is_win(old_row: Private<Deal>?, new_row: Private<Deal>?) -> Bool {
  deal_in(new_row)?.status == :won and deal_in(old_row)?.status != :won
}

fn only_reps_win(before: State, after: State, user_id: Str) -> Bool {
  after.deals.all_changes(before.deals, (_, old_row, new_row) => {
    not is_win(old_row, new_row) or (old_row?.owner == user_id and new_row?.owner == user_id)
  })
}

fn wins_are_earned(before: State, after: State, today: Day) -> Bool {
  after.deals.all_changes(before.deals, (id, old_row, new_row) => {
    not is_win(old_row, new_row) or may_be_won(after, id, today)
  })
}

fn may_be_won(db: State, deal_id: Str, today: Day) -> Bool {
  claim result == db.is_at_last_stage(deal_id, today)

  deal = deal_in(db.deals.get(deal_id)) else return false
  evidence = db.evidence_for(deal, private_rows.read_as(deal_id), today)
  proof evidence_agrees(db, deal_id, :current, evidence)
  standing.is_at_last_stage(db.playbook, evidence)
}

fn only_reps_confirm(before: State, after: State, user_id: Str) -> Bool {
  after.confirmations.all_changes(before.confirmations, (key, _, _) => {
    stored = before.deals.get(key.0)
    stored?.owner == user_id and deal_in(stored)?.status == :open
  })
}

fn confirmations_are_sound(before: State, after: State, now: Moment) -> Bool {
  after.confirmations.all_changes(before.confirmations, (key, old_row, new_row) => {
    added = new_row else return true
    deal = deal_in(after.deals.get(key.0)) else return false
    confirmation = added.read(private_rows.read_as(key.0)) else return false
    contact = after.contacts.get((deal.customer_id, confirmation.contact_id)) else return false
    old_row is none and contact.left_on is none and days.has_come(confirmation.day, now)
  })
}

fn confirmations_quote_the_playbook(before: State, after: State) -> Bool {
  after.confirmations.all_changes(before.confirmations, (key, _, new_row) => {
    added = new_row else return true
    confirmation = added.read(private_rows.read_as(key.0)) else return false
    after.playbook.any(stage => {
      stage.facts.any(fact => fact.id == confirmation.fact_id and fact.text == confirmation.wording)
    })
  })
}

fn confirmations_hold_their_contacts_names(before: State, after: State) -> Bool {
  after.confirmations.all_changes(before.confirmations, (key, _, new_row) => {
    added = new_row else return true
    deal = deal_in(after.deals.get(key.0)) else return false
    confirmation = added.read(private_rows.read_as(key.0)) else return false
    contact = after.contacts.get((deal.customer_id, confirmation.contact_id)) else return false
    confirmation.contact_name == contact.name
  })
}

pub spec fn has_no_new_repeats(before: State, after: State) -> Bool {
  every key: (Text, Text) {
    identical(after.confirmations.row(key), before.confirmations.row(key))
      or not after.is_repeat(key.0, key.1)
  }
}

fn confirmations_are_not_repeated(before: State, after: State) -> Bool {
  claim if has_no_new_repeats(before, after) { result }

  after.confirmations.all_changes(
    before.confirmations,
    (key, _, _) => not is_repeated(after, key.0, key.1),
  )
}

fn is_repeated(db: State, deal_id: Str, id: Str) -> Bool {
  claim result == db.is_repeat(deal_id, id)

  saved = db.confirmations_for(private_rows.read_as(deal_id))
  Confirmation { fact_id, contact_id, day, .. } = saved.get(id) else return false
  saved.any((other, it) => {
    other != id and it.fact_id == fact_id and it.contact_id == contact_id and it.day >= day
  })
}

// An entry that isn't its deal's own would never be shown, so that's refused too.
fn entries_are_signed(before: State, after: State, user_id: Str, now: Moment) -> Bool {
  after.history.all_changes(before.history, (key, _, new_row) => {
    added = new_row else return true
    entry = added.read(private_rows.read_as(key.0)) else return false
    entry.user_id == user_id and entry.at == now
  })
}

fn day_keeps_up(before: State, after: State, today: Day) -> Bool {
  is_saved = before.has_lifetimes() or after.has_lifetimes()
  after.caught_up_to >= before.caught_up_to
    and after.caught_up_to == if is_saved { today } else { before.caught_up_to }
}
