// What has happened to each deal, and how that moved its stage.
import server/backend { Tx }
import server/private_rows { Private }
import ../share/standing
import ./state { Entry, Move, State }

// Where a deal stood just before a change. One rep's change can move another's deal, so the fields
// are private, and all that a caller can do with a Mark is pass it to `record`.
pub type Mark { deal_id: Text, level: Size, stage_id: Text?, stage_name: Text }

pub fn mark(db: State, deal_id: Str) -> Mark {
  stored = db.deals.get(deal_id) else panic("a deal is never removed")
  deal = stored.read(private_rows.read_as(stored.owner)) else never
  level = standing.level(db.playbook, db.evidence_for(deal, private_rows.read_as(deal_id)))
  Mark {
    deal_id,
    level,
    stage_id: db.playbook.get(level - 1)?.id,
    stage_name: standing.level_name(db.playbook, level),
  }
}

pub fn mark_customers_deals(db: State, customer_id: Str) -> List<Mark> {
  db.deals.all_with_key(it => it.open_with, customer_id).keys().map(id => mark(db, id))
}

pub fn mark_open_deals(db: State) -> List<Mark> {
  db.deals.all_by(it => it.open_with).keys().map(id => mark(db, id))
}

// Adds an entry to each marked deal's history. `action` follows the user's name, as in "opened the
// deal".
pub fn record(edit db: State, edit tx: Tx, marks: [Mark], action: Str) {
  for before in marks {
    invariant tx.user_id == old tx.user_id and tx.now == old tx.now
    invariant every key: (Text, Text) {
      identical(db.history.row(key), (old db).history.row(key))
        or (db.entry(key.0, key.1) is some(entry)
          and entry.user_id == tx.user_id
          and entry.at == tx.now)
    }

    add_entry(edit db, edit tx, before.deal_id, action, move_since(db, before))
  }
}

// The same, for only those deals whose stage has moved.
pub fn record_moves(edit db: State, edit tx: Tx, marks: [Mark], action: Str) {
  record(edit db, edit tx, marks.filter(before => move_since(db, before) is not none), action)
}

// Adds an entry for something that can't move a deal's stage.
pub fn note(edit db: State, edit tx: Tx, deal_id: Str, action: Str) {
  add_entry(edit db, edit tx, deal_id, action, none)
}

// A deal hasn't moved if its stage was only renamed or renumbered.
fn move_since(db: State, before: Mark) -> Move? {
  after = mark(db, before.deal_id)
  if after.stage_id == before.stage_id { return none }
  Move { from: before.stage_name, to: after.stage_name, is_slip: after.level < before.level }
}

fn add_entry(edit db: State, edit tx: Tx, deal_id: Str, action: Str, take move: Move?) {
  entry = Entry { at: tx.now, user_id: tx.user_id, action, move }
  db.history.insert((deal_id, tx.new_id()), Private(deal_id, entry))
}
