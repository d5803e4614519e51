// What the server saves, and the rules that it follows. Rows are held in memory, and each change is
// synced to a log on disk before the reply is sent.
part evidence
part moves
part passing_time
part rules

import time
import unicode
import server/members
import server/private_rows { Private, Reader }
import server/saved_state
import server/store
import ../share/expiry { Day }
import ../share/slips
import ../share/stages { Fact, FactText, Stage }
import ../share/standing { Evidence, Statement }
import ./days
import ./naming
import ./roles { Role, is_manager }

// A form shows the message that follows each `where`.
pub type Name = Text
  where not it.is_blank() and it.char_count() <= 100, "Enter a name of up to 100 characters."

pub type Dollars = Int
  where 0 <= it <= 1_000_000_000, "Enter a whole number of dollars, up to a billion."

pub type Job = Text where it.char_count() <= 100, "Keep the job title to 100 characters."
pub type Note = Text where it.char_count() <= 500, "Keep the note to 500 characters."

pub data Customer { name: Name }

pub data CustomerIndexes {
  name: store.Index<Text>,
  look: store.Index<Text>,  // not unique, since an earlier release could save two that look alike
}

pub CustomerIndexes is store.Indexes<Text, Customer> {
  fn add_keys(edit self, _id: Text, customer: Customer) {
    @name.add_unique(unicode.name_key(customer.name))
    @look.add(naming.key(customer.name))
  }
}

pub data Contact { name: Name, job: Job, left_on: time.Date? = none }

pub type Status = open | won | lost

// There's no field for a stage, which share/standing.stet works out each time that it's needed.
pub data Deal { customer_id: Text, title: Name, value: Dollars, status: Status = :open }

pub data DealIndexes {
  rep: store.Index<Text>,
  customer: store.Index<Text>,
  rep_and_customer: store.Index<(Text, Text)>,
  open_with: store.Index<Text>,  // the customer, while the deal is open
}

pub DealIndexes is store.Indexes<Text, Private<Deal>> {
  fn add_keys(edit self, _id: Text, stored: Private<Deal>) {
    Deal { customer_id, status, .. } = stored.read_for_index(@rep_and_customer)
    @rep.add(stored.owner)
    @customer.add(customer_id)
    @rep_and_customer.add((stored.owner, customer_id))
    if status is :open { @open_with.add(customer_id) }
  }
}

pub data Confirmation {
  fact_id: Text,
  wording: FactText,  // the fact as it read at the time
  contact_id: Text,
  contact_name: Name? = none,  // their name at the time, which earlier releases didn't save
  day: time.Date,
  note: Note,
}

// A deal's history keeps names and not ids, so that it reads the same after anything is renamed.
pub data Move { from: Text, to: Text, is_slip: Bool }
pub data Entry { at: Moment, user_id: Text, action: Text, move: Move? }

// A deal's fall by time alone. Nobody acted, so there's no field for an account. `entries_before`
// is its place among the deal's other entries.
pub data SlipEntry { entries_before: Int, move: Move, facts: List<FactText> }

// By deal and day, so that none is there twice.
pub type SlipTable = store.Table<(Text, Day), Private<SlipEntry>>

// The whole team reads these, so they say nothing of any deal.
pub data PlaybookEntry { at: Moment, user_id: Text, action: Text }

pub type State {
  // By user id. Show these to others. A rep sees email addresses only in a history.
  pub names: store.Table<Text, Name> = store.Table(),
  pub playbook: List<Stage> = [],
  pub playbook_history: store.Table<Text, PlaybookEntry> = store.Table(),
  pub customers: store.Table<Text, Customer, store.InMemory, CustomerIndexes> = store.Table(),
  pub contacts: store.Table<(Text, Text), Contact> = store.Table(),  // by customer and id

  // A deal's owner is its rep.
  pub deals: store.Table<Text, Private<Deal>, store.InMemory, DealIndexes> = store.Table(),

  // By deal and id. Their owner is the deal, so they go with it when it's handed over.
  pub confirmations: store.Table<(Text, Text), Private<Confirmation>> = store.Table(),
  pub history: store.Table<(Text, Text), Private<Entry>> = store.Table(),
  pub slips: SlipTable = store.Table(),

  // The day of the latest change that was saved while any fact had a lifetime.
  pub caught_up_to: Day = expiry.first_day,
}

pub State is store.Tables

pub const database = saved_state.Database<State>.new()

// Users sign in with an email address that they've shown is theirs. Their session is in a cookie.
pub const store_options: saved_state.Options = saved_state.Options {
  members: members.Options {
    token_transport: :cookie,
    names: :confirmed_emails,
    // So that an admin who leaves can be removed by another. Any admin can then demote or disable
    // the rest, so say that in your README.
    top_role: Role.admin.rank(),
  },
}

pub State is saved_state.Stored {
  keeps_members = true
  keeps_jobs = true
  staff_role = Role.manager.rank()  // The lowest rank for an export that takes `Staff`.

  // This runs as part of every change, just before the rules.
  fn add_to_change(before: State, edit after: State, edit tx: saved_state.Tx) {
    catch_up(before, edit after, tx.now)
  }

  // This runs after every change, whichever mutation, job or sign-up made it. If a rule is broken,
  // nothing is saved. state.tests breaks each on purpose.
  fn rules(before: State, after: State, edit tx: saved_state.Tx) {
    // A new table won't compile until it's listed here. The functions in rules.stet test
    // those that aren't named.
    State {
      names,
      playbook,
      playbook_history,
      customers: _,
      contacts: _,
      deals,
      confirmations: _,
      history,
      slips: _,
      caught_up_to: _,
    } = after

    (by_manager, today) = (is_manager(tx.role), before.today(tx.now))

    only_own_name = names.all_changes(before.names, (member_id, _, _) => member_id == tx.user_id)
    tx.guard_rule("only a manager can set someone else's name", only_own_name or by_manager)
    tx.guard_rule("nobody is given a colleague's name", new_names_are_free(before, after))

    kept_playbook = tx.keeps_rule(
      "only a manager changes the playbook",
      playbook == before.playbook or by_manager,
    )
    proved require kept_playbook

    kept_playbook_history = tx.keeps_rule(
      "the playbook's history is never rewritten",
      playbook_history.all_old_rows(before.playbook_history, _ => false),
    )
    proved require kept_playbook_history

    kept_playbook_entries = tx.keeps_rule(
      "the playbook's history gains one entry if the playbook changes, and otherwise none",
      playbook_changes_are_recorded(before, after),
    )
    proved require kept_playbook_entries

    kept_playbook_authors = tx.keeps_rule(
      "a new entry in the playbook's history says who really acted, and when",
      playbook_entries_are_signed(before, after, tx.user_id, tx.now),
    )
    proved require kept_playbook_authors

    kept_customers = tx.keeps_rule(
      "only a manager or one of its reps renames a customer, and nobody removes one",
      only_sellers_rename_customers(before, after, tx.user_id, by_manager),
    )
    proved require kept_customers

    kept_contacts = tx.keeps_rule(
      "only a manager or one of the customer's reps changes a contact, and nobody removes one",
      only_sellers_change_contacts(before, after, tx.user_id, by_manager),
    )
    proved require kept_contacts

    only_own_deals = deals.all_old_rows(before.deals, row => row.owner == tx.user_id or by_manager)
    kept_deals = tx.keeps_rule("only its rep or a manager changes a deal", only_own_deals)
    proved require kept_deals

    kept_reps = tx.keeps_rule(
      "a deal stays with whoever opened it until a manager hands it to someone else",
      deals_keep_their_reps(before, after, tx.user_id, by_manager),
    )
    proved require kept_reps

    kept_buyers =
      tx.keeps_rule("a deal keeps its customer", deals_keep_their_customers(before, after))
    proved require kept_buyers

    kept_closed = tx.keeps_rule(
      "a closed deal changes only by being reopened",
      closed_deals_only_reopen(before, after),
    )
    proved require kept_closed

    kept_wins =
      tx.keeps_rule("a deal is won only from the last stage", wins_are_earned(before, after, today))
    proved require kept_wins

    kept_winners =
      tx.keeps_rule("only its rep closes a deal as won", only_reps_win(before, after, tx.user_id))
    proved require kept_winners

    kept_confirmers = tx.keeps_rule(
      "only an open deal's rep changes its confirmations",
      only_reps_confirm(before, after, tx.user_id),
    )
    proved require kept_confirmers

    kept_sound = tx.keeps_rule(
      "a confirmation names a current contact and a day that has come, and is never edited",
      confirmations_are_sound(before, after, tx.now),
    )
    proved require kept_sound

    kept_wording = tx.keeps_rule(
      "a new confirmation is of a fact in the playbook, as it's worded",
      confirmations_quote_the_playbook(before, after),
    )
    proved require kept_wording

    kept_witness_names = tx.keeps_rule(
      "a new confirmation holds its contact's name",
      confirmations_hold_their_contacts_names(before, after),
    )
    proved require kept_witness_names

    kept_later = tx.keeps_rule(
      "a contact confirms a fact again for a deal only on a later day",
      confirmations_are_not_repeated(before, after),
    )
    proved require kept_later

    only_grows = history.all_old_rows(before.history, _ => false)
      and after.slips.all_old_rows(before.slips, _ => false)
    kept_history = tx.keeps_rule("a deal's history is never rewritten", only_grows)
    proved require kept_history

    kept_authors = tx.keeps_rule(
      "a new entry in a deal's history says who really acted, and when",
      entries_are_signed(before, after, tx.user_id, tx.now),
    )
    proved require kept_authors

    kept_day = tx.keeps_rule(
      "the saved day never goes back, and is today's while anything can expire",
      day_keeps_up(before, after, today),
    )
    proved require kept_day

    // Each move of an open deal's stage gets an entry, and so does each change to any deal's
    // buyers. A move that time had already brought gets a slip's entry, and isn't the actor's,
    // whose moves are judged on today alone. These are proved and never run, since they would have
    // to look at every deal.
    if not tx.skips_proof {
      proof untouched_deals_stay(before, after, today)
      proved require every deal_id: Text { is_any_move_recorded(before, after, deal_id, today) }
      proved require every deal_id: Text { is_any_buyer_change_recorded(before, after, deal_id) }
      proved require are_slips_recorded(before, after.slips, today)
    }
  }
}
