// One deal: where it stands, on whose word, and what a departure would do to it.
import ../../../share/typed { shown }
import ../../../src/dossier
import ../deal_parts { dollars }
import ../layout { Shell }
import ../timeline { Timeline }
import ./actions { DealActions }
import ./contact_list { ContactList }
import ./facts { StageFacts }
import ./verdict { Verdict }
import ./what_if { WhatIfVerdict, what_if_state }

view DealScreen(id: Text) at "/deals/{id}" in Shell {
  live deal = await Server.dossier.of_deal(id)
  live heading = @deal.summary.heading
  live what_if = what_if_state(@deal)

  <title>"{shown(@heading.details.title)} · Says Who"</title>
  <main class="flow">
    <header>
      <hgroup>
        <h1>{shown(@heading.details.title)}</h1>
        <p>
          "{shown(@heading.customer)} · {dollars(@heading.details.value)} · {shown(@heading.rep)}'s deal"
        </p>
      </hgroup>
      <DealActions deal={@deal}/>
    </header>
    if @what_if.leavers.is_empty() {
      <Verdict deal={@deal}/>
    } else {
      <WhatIfVerdict deal={@deal} what_if={@what_if}/>
    }
    <div class="deal-body">
      <section>
        <h2>"What they've confirmed"</h2>
        if @heading.status is :open and not @deal.may_confirm {
          <p class="muted">"Only {shown(@heading.rep)} can add confirmations to this deal."</p>
        }
        if @deal.playbook.is_empty() {
          <p class="empty">"There's nothing to confirm until a manager writes the playbook."</p>
        }
        for stage in @deal.playbook {
          <StageFacts deal={@deal} stage={stage} evidence={@what_if.evidence}/>
        }
      </section>
      <div class="stack">
        <ContactList deal={@deal} what_if={@what_if}/>
        <Timeline entries={@deal.history}/>
      </div>
    </div>
  </main>
}
