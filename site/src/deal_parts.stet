// The ways of showing a deal that several screens share.
import locale
import time
import ../../share/expiry { Day }
import ../../share/stages { Stage }
import ../../share/standing { Standing, level_name }
import ../../share/typed { shown }
import ../../src/pipeline { Forecast, Summary }

pub fn dollars(amount: Int) -> Text { locale.money(amount, "USD", decimals: 0) }

pub fn day_name(day: Day) -> Text { locale.date(time.Date.from_day_number(day)) }

pub fn stage_name(playbook: [Stage], level: Size) -> Text { shown(level_name(playbook, level)) }

pub fn total_value(deals: [Summary]) -> Int { deals.sum(deal => deal.heading.details.value) }
pub fn count_deals(deals: [Summary]) -> Text { deals.size.with_noun("deal", "deals") }
pub fn count_stages(count: Int) -> Text { count.with_noun("stage", "stages") }

pub fn only_open(deals: [Summary]) -> List<Summary> {
  deals.filter(deal => deal.heading.status is :open)
}

pub fn stages_lost(deal: Summary) -> Int { deal.level_had_nobody_left - deal.level }
pub fn stages_expired(deal: Summary) -> Int { deal.level_had_nothing_expired - deal.level }
pub fn stages_at_risk(deal: Summary) -> Int { deal.level - deal.level_without_key_contact }

pub fn slip_warning(playbook: [Stage], slip: Forecast) -> Text {
  "Slips to {stage_name(playbook, slip.level)} on {day_name(slip.day)}"
}

// How firmly a deal holds one stage.
pub table Footing | label: Str {
  firm            | "Reached"
  shaky           | "Rests on the key contact"
  lost            | "Lost to a departure"
  expired         | "Lost to expiry"
  ahead           | "Not reached"
}

pub fn standing_of(deal: Summary) -> Standing {
  Standing {
    level: deal.level,
    level_had_nobody_left: deal.level_had_nobody_left,
    level_had_nothing_expired: deal.level_had_nothing_expired,
    key_contact_id: deal.key_contact?.id,
    level_without_key_contact: deal.level_without_key_contact,
  }
}

pub fn footing(deal: Standing, stage_index: Int) -> Footing {
  if stage_index < deal.level_without_key_contact { return :firm }
  if stage_index < deal.level { return :shaky }
  if stage_index < deal.level_had_nobody_left { return :lost }
  if stage_index < deal.level_had_nothing_expired { :expired } else { :ahead }
}

// A small drawing of a deal, with a rung for each stage.
pub view Ladder(playbook: List<Stage>, deal: Summary) {
  stands = standing_of(deal)

  <span class="ladder" role="img" aria-label="At {level_name(playbook, deal.level)}">
    for index, stage in playbook {
      hold = footing(stands, index)
      <span class="rung {hold.name}" data-tip="{shown(stage.name)}: {hold.label}"></span>
    }
  </span>
}

// A deal's move from one stage to another.
pub view Move(from: Str, to: Str) {
  <span class="move">
    <span>{shown(from)}</span> " " <span class="end-of-move">"→ " <span>{shown(to)}</span></span>
  </span>
}

pub view LadderKey() {
  <ul class="ladder-key" aria-label="Key">
    for hold in Footing.all {
      <li><span class="rung {hold.name}"></span>{hold.label}</li>
    }
  </ul>
}

pub view Stat(label: Str, deals: List<Summary>) {
  <div>
    <dt>{label}</dt>
    <dd>{dollars(total_value(deals))}</dd>
    <dd>{count_deals(deals)}</dd>
  </div>
}
