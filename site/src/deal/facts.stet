// A stage's facts, and who has confirmed each.
import icons { Icon }
import locale
import ../../../share/expiry { Day }
import ../../../share/stages { Fact, Stage }
import ../../../share/standing { Evidence, Statement }
import ../../../share/typed { shown }
import ../../../src/dossier { Confirmation, Dossier }
import ../deal_parts { day_name }
import ./confirming { AskAgainButton, ConfirmButton, WithdrawButton }

pub view StageFacts(deal: Dossier, stage: Stage, evidence: Evidence) {
  confirmed = stage.facts.count(fact => evidence.confirms(fact))
  level = standing.level(deal.playbook, evidence)

  <div class="card stage">
    <div class="row">
      <h3>{shown(stage.name)}</h3>
      if deal.playbook[..level].has(stage) {
        <span class="badge success end">"Reached"</span>
      } else if confirmed == stage.facts.size {
        <span class="badge warning end wrap">
          "Waiting on {shown(deal.playbook.get(level)?.name else "")}"
        </span>
      } else {
        <span class="badge end">"{confirmed} of {stage.facts.size} confirmed"</span>
      }
    </div>
    for fact in stage.facts { <FactRow deal={deal} fact={fact} evidence={evidence}/> }
  </div>
}

view FactRow(deal: Dossier, fact: Fact, evidence: Evidence) {
  live given = deal.confirmations.filter(it => it.fact_id == fact.id)
  live backing = evidence.statements.filter(said => evidence.backs(fact, said))
  live witnesses = Set.of(@backing.map(said => said.contact_id)).size

  // A contact's confirmations of a fact are recorded in the order of their days.
  live latest_ids = Map.of(@given, it => (it.contact.id, it.id))

  <div class="fact">
    if evidence.confirms(fact) {
      <span class="success" role="img" aria-label="Confirmed">
        <Icon name={icons.circle_check}/>
      </span>
    } else if @given.is_empty() {
      <span class="muted" role="img" aria-label="Not confirmed">
        <Icon name={icons.circle_dashed}/>
      </span>
    } else {
      <span class="danger" role="img" aria-label="No longer confirmed">
        <Icon name={icons.circle_alert}/>
      </span>
    }
    <div class="fact-body">
      <h4>
        {shown(fact.text)}
        if @witnesses == 1 {
          " " <small class="warning lone">"· one person's word"</small>
        }
      </h4>
      if @given.is_empty() { <small class="muted">"Nobody has said so yet."</small> }
      for confirmation in @given {
        stands = evidence.backs(fact, statement_of(confirmation))
        is_latest = @latest_ids.get(confirmation.contact.id) == confirmation.id
        <div class="testimony" class.fallen={not stands} class.earlier={not is_latest}>
          <Testimony confirmation={confirmation} fact={fact} today={evidence.today}>
            if deal.may_confirm and is_latest and confirmation.contact.left_on is none {
              <AskAgainButton deal={deal} fact={fact} contact={confirmation.contact}/>
            }
          </Testimony>
          if deal.may_confirm {
            <WithdrawButton
              deal_id={deal.summary.heading.id}
              confirmation={confirmation}
              is_latest={is_latest}
            />
          }
        </div>
      }
    </div>
    if deal.may_confirm { <ConfirmButton deal={deal} fact={fact}/> }
  </div>
}

fn statement_of(confirmation: Confirmation) -> Statement {
  Statement {
    fact_id: confirmation.fact_id,
    contact_id: confirmation.contact.id,
    day: confirmation.day.day_number(),
  }
}

view Testimony(confirmation: Confirmation, fact: Fact, today: Day, children: view()) {
  (contact, given) = (confirmation.contact, confirmation.day.day_number())

  <div>
    <p class="says">
      <span class="witness">
        "Says "
        <b>{shown(contact.profile.name)}</b> ", "
        <time>{locale.date(confirmation.day)}</time>
      </span>
      if contact.left_on is not none { " " <span class="badge danger">"Has left"</span> }
    </p>
    if expiry.expires_on(fact, given) is some(day) {
      if expiry.has_expired(fact, given, today) {
        <p class="expiry danger">"Expired on {day_name(day)}"</p>
      } else {
        <p class="expiry">"Expires on {day_name(day)}"</p>
      }
    }
    if confirmation.former_name is some(name) {
      <p class="warning">"Recorded under the name {shown(name)}"</p>
    }
    if not confirmation.note.is_blank() { <p class="note">{shown(confirmation.note)}</p> }
    if confirmation.wording != fact.text {
      <p class="warning">"Confirmed when it read “{shown(confirmation.wording)}”"</p>
    }
    children()
  </div>
}
