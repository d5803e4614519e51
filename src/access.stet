// Who may see and do what. Queries and mutations get their rows from these functions, and don't
// test the user themselves.
import calls
import server/backend { User }
import server/private_rows { Reader }
import ../share/expiry { Day }
import ../share/standing { Evidence }
import ./roles { is_manager }
import ./state { Confirmation, Deal, Entry, SlipEntry, State }

// A deal that the user may see. Only `find_deal` makes one.
pub check DealFile {
  pub readonly id: Text,
  pub readonly rep_id: Text,
  pub readonly deal: Deal,
  reader: Reader,
}

// Whether the file has the deal as it's saved in `db`.
pub spec fn DealFile.is_from(self, db: State) -> Bool {
  db.deal(@id) == @deal and db.deals.row(@id)?.owner == @rep_id and @reader.owner == @id
}

// A deal opens for its rep and for managers, and for nobody else.
pub spec fn may_see(db: State, user: User, id: Str) -> Bool {
  db.deals.row(id) is some(row) and (row.owner == user.id or is_manager(user.role))
}

pub fn find_deal(db: State, user: User, id: Str) -> DealFile? {
  claim (result is not none) == may_see(db, user, id)
  claim if result is some(file) { file.id == id and file.is_from(db) }

  stored = try db.deals.get(id)
  if stored.owner != user.id and not is_manager(user.role) { return none }

  deal = try stored.read(private_rows.read_as(stored.owner))
  DealFile { id, rep_id: stored.owner, deal, reader: private_rows.read_as(id) }
}

pub fn DealFile.confirmations(self, db: State) -> Map<Text, Confirmation> {
  db.confirmations_for(@reader)
}

pub fn DealFile.evidence(self, db: State, today: Day) -> Evidence {
  claim result.today == today
  claim if @is_from(db) { db.is_evidence(@id, :current, result) }

  db.evidence_for(@deal, @reader, today)
}

pub fn DealFile.history(self, db: State) -> List<Entry> {
  db.history.all().under(@id).values().map(stored => {
    copy (stored.read(@reader) else panic("an entry's owner is the deal it's under"))
  })
}

pub fn DealFile.slips(self, db: State, today: Day) -> List<(Day, SlipEntry)> {
  proved require @is_from(db)

  db.slips_for(@deal, @reader, today)
}

pub fn visible_deals(db: State, user: User) -> List<DealFile> {
  claim every file in result { file.is_from(db) and may_see(db, user, file.id) }
  claim every id: Text {
    if may_see(db, user, id) {
      any file in result { file.id == id }
    }
  }

  ids = if is_manager(user.role) {
    db.deals.all().keys()
  } else {
    db.deals.all_with_key(it => it.rep, user.id).keys()
  }

  ids.filter_map(id => find_deal(db, user, id))
}

pub type DealAction = read | keep_contacts | change | confirm | win | reopen | hand_over

// Returns why `user` may not do `action` to a deal that they can see, or none if they may. The
// page is sent these answers, so it offers only what the server would allow.
pub fn deal_refusal(user: User, file: DealFile, action: DealAction) -> Str? {
  // No role lets someone speak for another rep's buyers, or say that they've bought.
  claim if action is :confirm | :win and file.rep_id != user.id { result is not none }

  deal_rules(
    action,
    is_rep: file.rep_id == user.id,
    manages: is_manager(user.role),
    is_open: file.deal.status is :open,
  )
}

// The first row that matches wins.
table deal_rules(action: DealAction, is_rep: Bool, manages: Bool, is_open: Bool) -> Str? {
  :read or :keep_contacts                   | _     | _     | _     => none
  :confirm                                  | false | _     | _     => "Only the deal's rep can add or withdraw its confirmations."
  :win                                      | false | _     | _     => "Only the deal's rep can close it as won."
  :hand_over                                | _     | false | _     => "Only a manager can hand a deal over."
  :reopen                                   | _     | _     | true  => "This deal is already open."
  :reopen                                   | _     | _     | false => none
  _                                         | _     | _     | false => "This deal has been closed. Reopen it first."
  :change or :confirm or :win or :hand_over | _     | _     | true  => none
}

// Returns the deal if `user` may do `action` to it. Otherwise the page shows why they may not.
pub fn deal(db: State, user: User, id: Str, action: DealAction) -> DealFile {
  file = find_deal(db, user, id)
    else fail calls.not_found("That deal doesn't exist, or it belongs to another rep.")
  if deal_refusal(user, file, action) is some(reason) { fail calls.forbidden(reason) }
  file
}

// A manager who could take a deal could then confirm it to any stage that they liked.
pub fn check_new_rep(user: User, rep_id: Str) {
  if rep_id == user.id { fail calls.forbidden("You can't hand a deal to yourself.") }
}
