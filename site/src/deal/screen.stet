// One deal: where it stands, on whose word, and what a departure would do to it.
import ../../../share/standing { Evidence }
import ../../../share/typed { shown }
import ../../../src/contacts { Contact }
import ../../../src/dossier
import ../deal_parts { dollars }
import ../layout { Shell }
import ../timeline { Timeline }
import ./actions { DealActions }
import ./contact_list { ContactList }
import ./facts { StageFacts }
import ./verdict { Verdict, WhatIf }

view DealScreen(id: Text) at "/deals/{id}" in Shell {
  live deal = await Server.dossier.of_deal(id)
  live heading = @deal.summary.heading

  // The contacts whom the user is imagining gone. That changes only this screen.
  var imagined_ids: List<Text> = []
  live is_open = @heading.status is :open
  live imagined =
    @deal.contacts.filter(it => @is_open and it.left_on is none and @imagined_ids.has(it.id))
  live evidence = without_all(@deal.evidence, @imagined)

  // Closing the deal ends that, even if it has been reopened by the time that this screen hears.
  task end_supposing {
    restart on @is_open, @deal.times_reopened

    @imagined_ids = []
  }

  <title>"{shown(@heading.details.title)} · Says Who"</title>
  <main class="flow">
    <header>
      <hgroup>
        <h1>{shown(@heading.details.title)}</h1>
        <p>
          "{shown(@heading.customer)} · {dollars(@heading.details.value)} · {shown(@heading.rep)}'s deal"
        </p>
      </hgroup>
      <DealActions deal={@deal}/>
    </header>
    if @imagined.is_empty() {
      <Verdict deal={@deal}/>
    } else {
      <WhatIf deal={@deal} leavers={@imagined} evidence={@evidence} on.end={@imagined_ids = []}/>
    }
    <div class="deal-body">
      <section>
        <h2>"What they've confirmed"</h2>
        if @is_open and not @deal.may_confirm {
          <p class="muted">"Only {shown(@heading.rep)} can add confirmations to this deal."</p>
        }
        if @deal.playbook.is_empty() {
          <p class="empty">"There's nothing to confirm until a manager writes the playbook."</p>
        }
        for stage in @deal.playbook {
          <StageFacts deal={@deal} stage={stage} evidence={@evidence}/>
        }
      </section>
      <div class="stack">
        <ContactList deal={@deal} imagined_ids={edit @imagined_ids}/>
        <Timeline entries={@deal.history}/>
      </div>
    </div>
  </main>
}

fn without_all(evidence: Evidence, leavers: [Contact]) -> Evidence {
  var remaining = evidence
  for contact in leavers { remaining = remaining.without(contact.id) }
  remaining
}
