// Everything about one deal.
import time
import server/backend { Now, Request, User }
import server/members { Members }
import ../share/entry_words
import ../share/stages { Stage }
import ../share/standing { Evidence }
import ./access { DealFile }
import ./contacts { Contact }
import ./naming
import ./pipeline { Summary }
import ./state { database, State }
import ./timeline { Entry }

pub data Confirmation {
  key id: Text,
  fact_id: Text,
  wording: Text,
  contact: Contact,
  former_name: Text?,  // the name that it was recorded under, if the contact now has another
  day: time.Date,
  note: Text,
}

pub data Dossier {
  summary: Summary,
  playbook: List<Stage>,
  evidence: Evidence,
  contacts: List<Contact>,
  confirmations: List<Confirmation>,
  history: List<Entry>,  // newest first
  times_reopened: Int,   // so that a screen can tell that it has missed a closing
  may_change: Bool,
  may_confirm: Bool,
  may_win: Bool,  // once the deal is at the last stage
  may_hand_over: Bool,
}

// The addresses are in the accounts, which a query that takes the State can't read.
export query of_deal(request: Request, user: User, now: Now, id: Text) -> Dossier {
  claim if succeeds { compile(_, _, user, now, id) returned result }

  accounts = database.members()
  database.read(request, db => compile(db, accounts, user, now, id))
}

fn compile(db: State, accounts: Members, user: User, now: Moment, id: Str) -> Dossier {
  claim if succeeds { access.may_see(db, user, id) }
  claim if succeeds {
    result.summary.heading.id == id and result.summary.is_true_of(db, db.today(now))
  }

  // The page works out each contact's fall from these two.
  claim if succeeds {
    identical(result.playbook, db.playbook)
      and db.is_evidence(id, :current, result.evidence)
      and result.evidence.today == db.today(now)
  }

  file = access.deal(db, user, id, :read)
  today = db.today(now)
  history = timeline.of_deal(db, accounts, file, today)
  Dossier {
    summary: pipeline.summarize(db, file, today),
    playbook: db.playbook,
    evidence: file.evidence(db, today),
    contacts: contacts.all_for(db, file),
    confirmations: confirmations_of(db, file),
    times_reopened: history.count(entry => entry_words.is_reopening(entry.action)),
    history,
    may_change: access.deal_refusal(user, file, :change) is none,
    may_confirm: access.deal_refusal(user, file, :confirm) is none,
    may_win: access.deal_refusal(user, file, :win) is none,
    may_hand_over: access.deal_refusal(user, file, :hand_over) is none,
  }
}

fn confirmations_of(db: State, file: DealFile) -> List<Confirmation> {
  file.confirmations(db).map((id, saved) => {
    contact = contacts.find(db, file, saved.contact_id)
    Confirmation {
      id,
      fact_id: saved.fact_id,
      wording: saved.wording,
      former_name: former_name(saved, contact),
      contact,
      day: saved.day,
      note: saved.note,
    }
  })
}

fn former_name(saved: state.Confirmation, contact: Contact) -> Text? {
  recorded = try saved.contact_name
  if naming.key(recorded) == naming.key(contact.profile.name) { none } else { Text(recorded) }
}
