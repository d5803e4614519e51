// A deal's history and the playbook's, as the page shows them, newest first.
import server/members { Members }
import ./access { DealFile }
import ./account
import ./state { State }

pub data Move { from: Text, to: Text, is_slip: Bool }
pub data Entry { at: Moment, user: Text, address: Text, action: Text, move: Move? }

pub fn of_deal(db: State, accounts: Members, file: DealFile) -> List<Entry> {
  file.history(db).reversed().map(saved => Entry {
    at: saved.at,
    user: account.name_of(db, saved.user_id),
    address: account.address_of(accounts, saved.user_id),
    action: saved.action,
    move: saved.move.map(move => Move { from: move.from, to: move.to, is_slip: move.is_slip }),
  })
}

pub fn of_playbook(db: State, accounts: Members) -> List<Entry> {
  db.playbook_history.all().reversed().values().map(saved => Entry {
    at: saved.at,
    user: account.name_of(db, saved.user_id),
    address: account.address_of(accounts, saved.user_id),
    action: saved.action,
    move: none,
  })
}
