// The open deals, in a column for each stage. The cards can't be dragged, which is the point.
import icons { Icon }
import ../../share/stages { Stage }
import ../../share/typed { shown }
import ../../src/pipeline { Summary }
import ./deal_parts {
  Ladder, LadderKey, Stat, count_deals, count_stages, dollars, only_open, slip_warning, stage_name,
  stages_at_risk, stages_expired, stages_lost, total_value,
}
import ./layout { Shell }
import ./new_deal { NewDealButton }

view BoardScreen(edit rep: Text = "") at "/" in Shell {
  live listed = await Server.pipeline.list()
  live playbook = @listed.playbook
  live open_deals = only_open(@listed.deals)
  live reps = Map.of(@open_deals, deal => (deal.heading.rep_id, deal.heading.rep))
  live deals = @open_deals.filter(deal => @rep.is_empty() or deal.heading.rep_id == @rep)

  <title>"Pipeline · Says Who"</title>
  <main class="flow">
    <header>
      <hgroup>
        <h1>"Pipeline"</h1>
        <p>"Every deal is where its buyers say it is."</p>
      </hgroup>
      if @reps.size > 1 or not @rep.is_empty() {
        <select class="rep-filter" aria-label="Rep" value={edit @rep}>
          <option value="">"All reps"</option>
          if not @rep.is_empty() and not @reps.has(@rep) {
            <option value={@rep}>"A rep with no open deals"</option>
          }
          for id, name in @reps { <option value={id}>{shown(name)}</option> }
        </select>
      }
      <NewDealButton/>
    </header>
    if @playbook.is_empty() {
      <p class="alert primary">
        <span>
          "There are no stages yet. A manager lists them in "
          <a href="/playbook">"the playbook"</a> "."
        </span>
      </p>
    }
    <dl class="stats">
      <Stat label="Open pipeline" deals={@deals}/>
      <Stat
        label="Fully confirmed"
        deals={@deals.filter(deal => deal.level > 0 and deal.level == @playbook.size)}
      />
      <Stat label="Resting on one person" deals={@deals.filter(deal => stages_at_risk(deal) > 0)}/>
      <Stat label="Set back by departures" deals={@deals.filter(deal => stages_lost(deal) > 0)}/>
    </dl>
    <div class="board">
      for level in 0..=@playbook.size {
        <Column
          playbook={@playbook}
          level={level}
          deals={@deals.filter(deal => deal.level == level)}
        />
      }
    </div>
    <LadderKey/>
  </main>
}

view Column(playbook: List<Stage>, level: Size, deals: List<Summary>) {
  <div class="column level-{level}">
    <header>
      <h2>{stage_name(playbook, level)}</h2>
      <p class="muted">"{dollars(total_value(deals))} · {count_deals(deals)}"</p>
    </header>
    for deal in deals.sorted_by(it => -it.heading.details.value) key deal.heading.id {
      <DealCard playbook={playbook} deal={deal}/>
    }
  </div>
}

view DealCard(playbook: List<Stage>, deal: Summary) {
  heading = deal.heading

  <article class="card deal">
    <div>
      <h3><a href="/deals/{heading.id}">{shown(heading.details.title)}</a></h3>
      <p class="muted">{shown(heading.customer)}</p>
    </div>
    <p class="row">
      <strong>{dollars(heading.details.value)}</strong>
      <small class="muted end">{shown(heading.rep)}</small>
    </p>
    <Ladder playbook={playbook} deal={deal}/>
    <ul class="signals">
      if stages_lost(deal) > 0 {
        <li class="danger">
          <Icon name={icons.user_x}/>"Set back {count_stages(stages_lost(deal))}"
        </li>
      }
      if stages_expired(deal) > 0 {
        otherwise = stage_name(playbook, deal.level_had_nothing_expired)
        <li class="danger">
          <Icon name={icons.timer_off}/>"Would be at {otherwise} had nothing expired"
        </li>
      }
      if deal.forecast is some(slip) and slip.is_soon {
        <li class="warning slip"><Icon name={icons.hourglass}/>{slip_warning(playbook, slip)}</li>
      }
      if deal.key_contact is some(contact) {
        <li class="warning">
          <Icon name={icons.trending_down}/>
          "Falls {count_stages(stages_at_risk(deal))} without {shown(contact.profile.name)}"
        </li>
      }
      if deal.missing.first() is some(fact) {
        more = if deal.missing.size > 1 { " (+{deal.missing.size - 1} more)" } else { "" }
        <li class="muted"><Icon name={icons.circle_dashed}/>"Next: {shown(fact.text)}{more}"</li>
      }
    </ul>
  </article>
}
