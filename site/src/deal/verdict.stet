// A deal's stage, as a drawing and in words.
import icons { Icon }
import locale
import ../../../share/expiry
import ../../../share/stages { Stage }
import ../../../share/standing { Evidence }
import ../../../share/typed { shown }
import ../../../src/contacts { Contact }
import ../../../src/dossier { Dossier }
import ../../../src/pipeline { Summary }
import ../deal_parts {
  count_stages, footing, slip_warning, stage_name, stages_at_risk, stages_expired, stages_lost,
}

pub view Verdict(deal: Dossier) {
  match deal.summary.heading.status {
    :open => {
      <Track playbook={deal.playbook} summary={deal.summary}/>
      <div class="row"><Warnings playbook={deal.playbook} summary={deal.summary}/></div>
    }
    :won => <p class="alert success"><Icon name={icons.trophy}/>"This deal was won."</p>
    :lost => <p class="alert"><Icon name={icons.archive}/>"This deal was lost."</p>
  }
}

view Warnings(playbook: List<Stage>, summary: Summary) {
  if stages_lost(summary) > 0 {
    otherwise = stage_name(playbook, summary.level_had_nobody_left)
    <p class="alert danger">
      <Icon name={icons.user_x}/>
      "Set back {count_stages(stages_lost(summary))}. Had nobody left, this deal would be at {otherwise}."
    </p>
  }
  if stages_expired(summary) > 0 {
    otherwise = stage_name(playbook, summary.level_had_nothing_expired)
    <p class="alert danger">
      <Icon name={icons.timer_off}/>
      "Had nothing expired, this deal would be at {otherwise}."
    </p>
  }
  if summary.forecast is some(slip) {
    <p class="alert slip" class.warning={slip.is_soon}>
      <Icon name={icons.hourglass}/>{slip_warning(playbook, slip)}
    </p>
  }
  if summary.key_contact is some(contact) {
    landing = stage_name(playbook, summary.level_without_key_contact)
    <p class="alert warning">
      <Icon name={icons.trending_down}/>
      "If {shown(contact.profile.name)} left, it would fall {count_stages(stages_at_risk(summary))}, to {landing}."
    </p>
  } else if summary.level > 0 {
    <p class="alert success">
      <Icon name={icons.shield_check}/>
      "No single departure would set this deal back."
    </p>
  } else if playbook.first() is some(first) {
    <p class="alert">
      <Icon name={icons.circle_dashed}/>
      "No stage yet. {shown(first.name)} needs {summary.missing.size.with_noun("more fact", "more facts")} confirmed."
    </p>
  }
}

pub view WhatIf(deal: Dossier, leavers: List<Contact>, evidence: Evidence, on.end) {
  level = standing.level(deal.playbook, evidence)
  names = locale.list(leavers.map(contact => shown(contact.profile.name)))
  verb = if level < deal.summary.level { "fall to" } else { "stay at" }
  key_id = standing.key_contact(deal.playbook, evidence)
  supposed = Summary {
    ..deal.summary,
    level,
    key_contact: deal.contacts.first_where(contact => contact.id == key_id),
    level_without_key_contact: key_id.map(id => standing.level_without(deal.playbook, evidence, id))
      else level,
    level_had_nothing_expired: standing.level(deal.playbook, evidence.as_of(expiry.first_day)),
  }

  <Track playbook={deal.playbook} summary={supposed}/>
  <p class="alert primary" role="status">
    <Icon name={icons.flask_conical}/>
    <span>
      "Just supposing: without {names}, it would {verb} {stage_name(deal.playbook, level)}. "
      if supposed.key_contact is some(contact) {
        "Its key contact would be {shown(contact.profile.name)}. "
      }
      <button class="link" on.click={on.end()}>"Back to today"</button>
    </span>
  </p>
}

view Track(playbook: List<Stage>, summary: Summary) {
  <ol class="track" aria-label="Stages">
    for index, stage in playbook {
      hold = footing(summary, index)
      is_current = index + 1 == summary.level
      <li aria-current={if is_current { "step" }}>
        <span class="rung {hold.name}"></span>
        <div class="row">
          <strong>{shown(stage.name)}</strong>
          if is_current { <span class="badge primary">"Here"</span> }
        </div>
        <small class="muted">{hold.label}</small>
      </li>
    }
  </ol>
}
