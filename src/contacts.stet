// The people at a customer. They're reached through a deal, but all of that customer's deals share
// them.
import calls { Edit, Seen }
import time
import server/backend { Tx, User }
import ../share/standing { Evidence }
import ../share/typed
import ./access { DealFile }
import ./days
import ./history
import ./naming
import ./roles
import ./state { State }

pub type ContactName = state.Name
pub type Job = state.Job

pub data Profile { name: ContactName, job: Job }
pub data Contact { key id: Text, profile: Profile, left_on: time.Date? }

fn contact_of(id: Str, saved: state.Contact) -> Contact {
  Contact { id, profile: Profile { name: saved.name, job: saved.job }, left_on: saved.left_on }
}

// Everyone at the deal's customer, past and present, in the order that they were added.
pub fn all_for(db: State, file: DealFile) -> List<Contact> {
  db.contacts.all().under(file.deal.customer_id).map(row => contact_of(row.key().1, row.value()))
}

pub fn ids_at(db: State, customer_id: Str) -> List<Text> {
  claim every id: Text {
    result.has(id) == db.counts(customer_id, id, :past_and_present)
  }

  keys = db.contacts.all().under(customer_id).keys()
  prove every key in keys { key.0 == customer_id and db.contacts.row(key) is not none }
  prove every id: Text {
    keys.has((customer_id, id)) == (db.contacts.row((customer_id, id)) is not none)
  }

  keys.map(key => key.1)
}

pub fn find(db: State, file: DealFile, id: Str) -> Contact {
  saved = db.contacts.get((file.deal.customer_id, id))
    else fail calls.not_found("That person isn't a contact at this customer.")
  contact_of(id, saved)
}

export mutation add(
  user: User,
  edit db: State,
  edit tx: Tx,
  deal_id: Text,
  profile: Profile,
) -> Text {
  file = access.deal(db, user, deal_id, :keep_contacts)
  contact = Contact { id: tx.new_id(), profile, left_on: none }
  check_name_is_free(db, file, contact)
  save(edit db, edit tx, file, contact)
  contact.id
}

export mutation update(
  user: User,
  edit db: State,
  edit tx: Tx,
  deal_id: Text,
  id: Text,
  change: Edit<Profile>,
) -> Profile {
  // Correcting a name or a job neither brings anyone back nor has them leave.
  claim every customer_id: Text {
    every contact_id: Text {
      db.is_current(customer_id, contact_id) == (old db).is_current(customer_id, contact_id)
    }
  }

  file = access.deal(db, user, deal_id, :keep_contacts)
  contact = find(db, file, id)
  profile = change.over(contact.profile)
  edited = Contact { ..contact, profile }
  if profile.name != contact.profile.name { check_name_is_free(db, file, edited) }
  save(edit db, edit tx, file, edited)
  profile
}

export mutation mark_left(
  user: User,
  edit db: State,
  edit tx: Tx,
  deal_id: Text,
  seen: Seen<Contact>,
  day: time.Date,
) {
  spec leaver = seen.value.id
  spec today = (old db).today(old tx.now)

  // What "What if" works out with `without` is the evidence that the deal then has.
  claim every id: Text {
    every evidence: Evidence {
      if succeeds
          and share_a_customer(old db, id, deal_id)
          and (old db).is_evidence(id, :current, evidence) {
        db.is_evidence(id, :current, evidence.without(leaver))
      }
    }
  }

  // Each of the customer's deals falls as far as its summary would say, and no other deal moves.
  claim every id: Text {
    if succeeds {
      if share_a_customer(old db, id, deal_id) {
        db.level(id, :current, today) == (old db).level(id, :current_but(leaver), today)
      } else {
        db.level(id, :current, today) == (old db).level(id, :current, today)
      }
    }
  }

  // The store's rules about moves and about contacts need these spelled out.
  claim every id: Text {
    if succeeds { state.is_any_move_recorded(old db, db, id, today) }
  }

  claim if succeeds {
    db.deal(deal_id) is some(deal)
      and db.contacts.differs_only_at((old db).contacts, (deal.customer_id, leaver))
      and db.contacts.row((deal.customer_id, leaver)) is not none
      and (roles.is_manager(user.role)
        or db.deals.count_by(it => it.rep_and_customer, (user.id, deal.customer_id)) > 0)
  }

  file = access.deal(db, user, deal_id, :keep_contacts)
  contact = find(db, file, seen.value.id)
  name = contact.profile.name
  if contact.left_on is not none {
    fail calls.invalid("{typed.shown(name)} is already marked as having left.")
  }

  seen.check_unchanged(contact)
  days.check_is_past(day, tx.now)
  save(edit db, edit tx, file, Contact { ..contact, left_on: day })
}

spec fn share_a_customer(db: State, deal_id: Str, other_id: Str) -> Bool {
  db.deal(deal_id)?.customer_id == db.deal(other_id)?.customer_id
}

export mutation mark_present(
  user: User,
  edit db: State,
  edit tx: Tx,
  deal_id: Text,
  seen: Seen<Contact>,
) {
  file = access.deal(db, user, deal_id, :keep_contacts)
  contact = find(db, file, seen.value.id)
  if contact.left_on is none { return }
  seen.check_unchanged(contact)
  save(edit db, edit tx, file, Contact { ..contact, left_on: none })
}

fn save(edit db: State, edit tx: Tx, file: DealFile, contact: Contact) {
  Profile { name, job } = contact.profile
  key = (file.deal.customer_id, contact.id)
  row = state.Contact { name, job, left_on: contact.left_on }
  news = if db.contacts.get(key) is some(previous) { describe_change(previous, row) } else { none }

  // The store's rule about contacts looks for this deal in the index.
  prove if file.is_from(db) {
    db.deals.count_by(it => it.rep_and_customer, (file.rep_id, file.deal.customer_id)) > 0
  }

  today = db.today(tx.now)
  before = history.mark_customers_deals(db, file.deal.customer_id, today)
  db.contacts.put(key, row)
  match news {
    some(action) => history.record(edit db, edit tx, :each(before), action)
    // Nothing moves here unless a new id has been used before, which a proof can't rule out.
    none => history.record(edit db, edit tx, :moved(before), "saved the contact {name}")
  }

  // This customer's deals were all marked, and no other deal has been touched.
  proof state.untouched_deals_stay(old db, db, today)
  prove every id: Text { state.is_any_move_recorded(old db, db, id, today) }
}

// A new name is news too, since it changes whose word each of their confirmations seems to be.
fn describe_change(before: state.Contact, after: state.Contact) -> Text? {
  match (before.left_on, after.left_on) {
    (none, some(_)) => "marked {after.name} as having left"
    (some(_), none) => "marked {after.name} as still there"
    _ if before.name != after.name => "renamed the contact {before.name} to {after.name}"
    else => none
  }
}

// Someone who was listed twice would pass for two witnesses, and only one of them would leave.
fn check_name_is_free(db: State, file: DealFile, contact: Contact) {
  naming.check_is_readable(contact.profile.name)
  key = naming.key(contact.profile.name)
  for other in all_for(db, file) {
    if other.id != contact.id and naming.key(other.profile.name) == key {
      fail calls.invalid("{typed.shown(other.profile.name)} is already listed at this customer.")
    }
  }
}
