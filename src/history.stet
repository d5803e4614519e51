// What has happened to each deal, and how that moved its stage.
import server/backend { Tx }
import server/private_rows { Private }
import ../share/expiry { Day }
import ../share/standing
import ./state { Entry, Move, State }

// ## Before a change

// Where a deal stood just before a change. One rep's change can move another's deal, so the fields
// are private, and all that a caller can do with a Mark is pass it to `record`.
pub type Mark {
  deal_id: Text,
  today: Day,
  is_open: Bool,
  level: Size,
  stage_id: Text?,
  stage_name: Text,
}

pub fn mark(db: State, deal_id: Str, today: Day) -> Mark {
  claim result.deal_id == deal_id and result.today == today and result.is_from(db)

  stored = db.deals.get(deal_id) else panic("a deal is never removed")
  deal = stored.read(private_rows.read_as(stored.owner)) else never
  evidence = db.evidence_for(deal, private_rows.read_as(deal_id), today)
  level = standing.level(db.playbook, evidence)
  proof state.evidence_agrees(db, deal_id, :current, evidence)
  Mark {
    deal_id,
    today,
    is_open: deal.status is :open,
    level,
    stage_id: db.playbook.get(level - 1)?.id,
    stage_name: standing.level_name(db.playbook, level),
  }
}

pub fn mark_customers_deals(db: State, customer_id: Str, today: Day) -> List<Mark> {
  claim every found in result { found.today == today and found.is_from(db) }
  claim every id: Text {
    if db.deal(id) is some(deal) and deal.customer_id == customer_id {
      any found in result { found.deal_id == id }
    }
  }

  db.deals.all_with_key(it => it.customer, customer_id).keys().map(id => mark(db, id, today))
}

pub fn mark_open_deals(db: State, today: Day) -> List<Mark> {
  claim every found in result { found.today == today and found.is_from(db) }
  claim every id: Text {
    if db.deal(id)?.status == :open {
      any found in result { found.deal_id == id }
    }
  }

  db.deals.all_by(it => it.open_with).keys().map(id => mark(db, id, today))
}

// ## After it

// Which deals get an entry.
pub type Deals =
  // Each of these, with its move since it was marked, if it has made one.
  | each(List<Mark>)
  // Only those that have moved, for a change that's no news to the rest.
  | moved(List<Mark>)
  // One deal that the change can't have moved. That saves working out its stage for a Mark.
  | unmoved(Text)

// The one way into a deal's history. `action` follows the user's name, as in "opened the deal".
// share/entry_words.stet says what depends on how it's worded.
pub fn record(edit db: State, edit tx: Tx, deals: Deals, action: Str) {
  claim tx.user_id == old tx.user_id and tx.now == old tx.now
  claim has_only_gained_entries(old db, db, tx.user_id, tx.now)
  claim if deals is :each(marks) | :moved(marks) {
    every before in marks { before.is_recorded(old db, db) }
  }

  claim if deals is :each(marks) {
    every before in marks { state.has_new_entry(old db, db, before.deal_id) }
  }

  claim if deals is :each([before]) { has_gained_one_entry(old db, db, before.deal_id) }

  due = entries_due(db, deals)
  for done, (deal_id, move) in due {
    invariant has_only_gained_entries(old db, db, tx.user_id, tx.now)
    invariant every i in 0..done { has_gained_entry(old db, db, due[i].0, due[i].1) }
    invariant if done == 0 { identical(db.history, (old db).history) }
    invariant if done == 1 { has_gained_one_entry(old db, db, due[0].0) }

    entry = Entry { at: tx.now, user_id: tx.user_id, action, move }
    db.history.insert((deal_id, tx.new_id()), Private(deal_id, entry))
  }
}

// The id and the move of each deal that gets an entry.
fn entries_due(db: State, deals: Deals) -> List<(Text, Move?)> {
  match deals {
    :each(marks) => marks.map(before => (before.deal_id, move_since(db, before)))
    :moved(marks) => marks.filter_map(before => (before.deal_id, some(try move_since(db, before))))
    :unmoved(deal_id) => [(deal_id, none)]
  }
}

// A deal hasn't moved if it's closed, or if its stage was only renamed or renumbered.
fn move_since(db: State, before: Mark) -> Move? {
  claim (result is not none) == before.has_moved(db)
  claim if result is some(move) { before.leads_to(db, move) }

  if not before.is_open { return none }

  after = mark(db, before.deal_id, before.today)
  if after.stage_id == before.stage_id { return none }
  Move { from: before.stage_name, to: after.stage_name, is_slip: after.level < before.level }
}

// ## For proofs

spec fn Mark.is_from(self, db: State) -> Bool {
  @is_open == (db.deal(@deal_id)?.status == :open)
    and @level == db.level(@deal_id, :current, @today)
    and @stage_id == db.stage(@deal_id, @today)?.id
    and @stage_name == db.stage_name(@deal_id, @today)
}

// Whether all that's new in anyone's history is one entry for this deal.
pub spec fn has_gained_one_entry(before: State, after: State, deal_id: Str) -> Bool {
  any id: Text {
    before.history.row((deal_id, id)) is none
      and after.entry(deal_id, id) is not none
      and after.history.differs_only_at(before.history, (deal_id, id))
  }
}

spec fn Mark.has_moved(self, db: State) -> Bool {
  @is_open and @stage_id != db.stage(@deal_id, @today)?.id
}

// If the deal had moved from this mark by `earlier`, then `db` has since gained an entry for that.
spec fn Mark.is_recorded(self, earlier: State, db: State) -> Bool {
  not @has_moved(earlier) or any id: Text {
    earlier.history.row((@deal_id, id)) is none
      and db.entry(@deal_id, id)?.move is some(move)
      and @leads_to(earlier, move)
  }
}

spec fn Mark.leads_to(self, db: State, move: Move) -> Bool {
  move.from == @stage_name
    and move.to == db.stage_name(@deal_id, @today)
    and move.is_slip == (db.level(@deal_id, :current, @today) < @level)
}

// Whether all that's new in the history is entries that this user made at this time.
pub spec fn has_only_gained_entries(
  before: State,
  after: State,
  user_id: Str,
  now: Moment,
) -> Bool {
  every key: (Text, Text) {
    identical(after.history.row(key), before.history.row(key))
      or (before.history.row(key) is none
        and after.entry(key.0, key.1) is some(entry)
        and entry.user_id == user_id
        and entry.at == now)
  }
}

spec fn has_gained_entry(before: State, after: State, deal_id: Str, move: Move?) -> Bool {
  any id: Text {
    before.history.row((deal_id, id)) is none
      and after.entry(deal_id, id) is some(entry)
      and entry.move == move
  }
}
