// A deal's history and the playbook's, as the page shows them, newest first.
import time
import server/members { Members }
import ../share/expiry { Day }
import ./access { DealFile }
import ./account
import ./state { SlipEntry, State }

pub data Actor { name: Text, address: Text }
pub data Move { from: Text, to: Text, is_slip: Bool }

// `action` follows the actor's name. A slip by time alone has no actor, and its action stands
// alone.
pub data Entry { at: Moment, actor: Actor?, action: Text, move: Move? }

pub fn of_deal(db: State, accounts: Members, file: DealFile, today: Day) -> List<Entry> {
  proved require file.is_from(db)

  var entries = file.history(db).map(saved => Entry {
    at: saved.at,
    actor: actor(db, accounts, saved.user_id),
    action: saved.action,
    move: saved.move.map(move_of),
  })

  // The latest goes in first, so that the places of the rest stay as they were.
  for (day, slip) in file.slips(db, today).reversed() {
    entries.insert(slip.entries_before, slip_entry(day, slip))
  }

  entries.reverse()
  entries
}

fn slip_entry(day: Day, slip: SlipEntry) -> Entry {
  facts = slip.facts.map(text => Text("“{text}”")).join(" and ")
  Entry {
    at: time.Date.from_day_number(day).start_of_day(),
    actor: none,
    action: "Confirmation of {facts} expired",
    move: move_of(slip.move),
  }
}

pub fn of_playbook(db: State, accounts: Members) -> List<Entry> {
  db.playbook_history.all().reversed().values().map(saved => Entry {
    at: saved.at,
    actor: actor(db, accounts, saved.user_id),
    action: saved.action,
    move: none,
  })
}

fn actor(db: State, accounts: Members, user_id: Str) -> Actor {
  Actor { name: account.name_of(db, user_id), address: account.address_of(accounts, user_id) }
}

fn move_of(move: state.Move) -> Move {
  Move { from: move.from, to: move.to, is_slip: move.is_slip }
}
