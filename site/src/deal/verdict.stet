// A deal's stage, as a drawing and in words.
import icons { Icon }
import ../../../share/stages { Stage }
import ../../../share/standing { Standing }
import ../../../share/typed { shown }
import ../../../src/dossier { Dossier }
import ../../../src/pipeline { Summary }
import ../deal_parts {
  count_stages, footing, slip_warning, stage_name, stages_at_risk, stages_expired, stages_lost,
  standing_of,
}

pub view Verdict(deal: Dossier) {
  match deal.summary.heading.status {
    :open => {
      <Track playbook={deal.playbook} stands={standing_of(deal.summary)}/>
      <div class="row"><Warnings playbook={deal.playbook} summary={deal.summary}/></div>
    }
    :won => <p class="alert success"><Icon name={icons.trophy}/>"This deal was won."</p>
    :lost => <p class="alert"><Icon name={icons.archive}/>"This deal was lost."</p>
  }
}

view Warnings(playbook: List<Stage>, summary: Summary) {
  if stages_lost(summary) > 0 {
    otherwise = stage_name(playbook, summary.level_had_nobody_left)
    <p class="alert danger">
      <Icon name={icons.user_x}/>
      "Set back {count_stages(stages_lost(summary))}. Had nobody left, this deal would be at {otherwise}."
    </p>
  }
  if stages_expired(summary) > 0 {
    otherwise = stage_name(playbook, summary.level_had_nothing_expired)
    <p class="alert danger">
      <Icon name={icons.timer_off}/>
      "Had nothing expired, this deal would be at {otherwise}."
    </p>
  }
  if summary.forecast is some(slip) {
    <p class="alert slip" class.warning={slip.is_soon}>
      <Icon name={icons.hourglass}/>{slip_warning(playbook, slip)}
    </p>
  }
  if summary.key_contact is some(contact) {
    landing = stage_name(playbook, summary.level_without_key_contact)
    <p class="alert warning">
      <Icon name={icons.trending_down}/>
      "If {shown(contact.profile.name)} left, it would fall {count_stages(stages_at_risk(summary))}, to {landing}."
    </p>
  } else if summary.level > 0 {
    <p class="alert success">
      <Icon name={icons.shield_check}/>
      "No single departure would set this deal back."
    </p>
  } else if playbook.first() is some(first) {
    <p class="alert">
      <Icon name={icons.circle_dashed}/>
      "No stage yet. {shown(first.name)} needs {summary.missing.size.with_noun("more fact", "more facts")} confirmed."
    </p>
  }
}

pub view Track(playbook: List<Stage>, stands: Standing) {
  <ol class="track" aria-label="Stages">
    for index, stage in playbook {
      hold = footing(stands, index)
      is_current = index + 1 == stands.level
      <li aria-current={if is_current { "step" }}>
        <span class="rung {hold.name}"></span>
        <div class="row">
          <strong>{shown(stage.name)}</strong>
          if is_current { <span class="badge primary">"Here"</span> }
        </div>
        <small class="muted">{hold.label}</small>
      </li>
    }
  </ol>
}
