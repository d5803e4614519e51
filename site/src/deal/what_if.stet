// "What if" shows a deal as it would be if some of its contacts left. It saves nothing.
//
// It takes the verdict's place, and the stages' cards are drawn from its evidence. The contacts,
// the history and the dialogs go on telling of today, which is what a change applies to.
import icons { Icon }
import locale
import ../../../share/standing { Evidence }
import ../../../share/typed { shown }
import ../../../src/contacts { Contact }
import ../../../src/dossier { Dossier }
import ../deal_parts { stage_name }
import ./verdict { Track }

pub helper what_if_state(deal: Dossier) {
  var chosen_ids: List<Text> = []
  live is_open = deal.summary.heading.status is :open

  // Someone who really leaves drops out of these. With none, the evidence is today's.
  pub live leavers =
    deal.contacts.filter(it => @is_open and it.left_on is none and @chosen_ids.has(it.id))

  pub live evidence = without_all(deal.evidence, @leavers)

  pub fn is_chosen(id: Str) -> Bool { @chosen_ids.has(id) }

  pub fn toggle(id: Str) {
    if @chosen_ids.has(id) { @chosen_ids.retain(it => it != id) } else { @chosen_ids.push(id) }
  }

  pub fn end() { @chosen_ids = [] }

  // Closing the deal ends it, even if this screen only hears once it has been reopened.
  task end_on_closing {
    restart on @is_open, deal.times_reopened

    end()
  }
}

fn without_all(evidence: Evidence, leavers: [Contact]) -> Evidence {
  var remaining = evidence
  for contact in leavers { remaining = remaining.without(contact.id) }
  remaining
}

pub view WhatIfVerdict(deal: Dossier, what_if: what_if_state) {
  stands = standing.assess(deal.playbook, what_if.evidence, deal.contacts.map(it => it.id))
  names = locale.list(what_if.leavers.map(contact => shown(contact.profile.name)))
  verb = if stands.level < deal.summary.level { "fall to" } else { "stay at" }

  <Track playbook={deal.playbook} stands={stands}/>
  <p class="alert primary" role="status">
    <Icon name={icons.flask_conical}/>
    <span>
      "Just supposing: without {names}, it would {verb} {stage_name(deal.playbook, stands.level)}. "
      if deal.contacts.first_where(it => it.id == stands.key_contact_id) is some(contact) {
        "Its key contact would be {shown(contact.profile.name)}. "
      }
      <button class="link" on.click={what_if.end()}>"Back to today"</button>
    </span>
  </p>
}

pub view WhatIfButton(contact: Contact, what_if: what_if_state) {
  <button
    class="small"
    aria-label="What if {contact.profile.name} left?"
    aria-pressed={what_if.is_chosen(contact.id)}
    class.primary={what_if.is_chosen(contact.id)}
    on.click={what_if.toggle(contact.id)}
  >
    "What if"
  </button>
}
