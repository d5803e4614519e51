// A rep's way to record, in one go, that a contact's word on several facts still holds.
import calls
import ../../../share/stages { Fact }
import ../../../share/typed { shown }
import ../../../src/confirmations
import ../../../src/contacts { Contact }
import ../../../src/dossier { Dossier }
import ../forms { Buttons, DayField, FormDialog, NoteField }

// A fact that a contact has confirmed, and how it read when they last did.
data Word { fact: Fact, wording: Text }

// In the playbook's order.
fn words_of(deal: Dossier, contact: Contact) -> List<Word> {
  // A contact's confirmations of a fact are recorded in the order of their days.
  theirs = deal.confirmations.filter(it => it.contact.id == contact.id)
  deal.playbook.flat_map(stage => stage.facts).filter_map(fact => {
    Word { fact, wording: try theirs.last_where(it => it.fact_id == fact.id)?.wording }
  })
}

pub view StillHoldsButton(deal: Dossier, contact: Contact, on.press) {
  if deal.may_confirm and contact.left_on is none and not words_of(deal, contact).is_empty() {
    <button
      class="small still-holds"
      aria-label="Still holds: {contact.profile.name}"
      on.click={on.press()}
    >
      "Still holds"
    </button>
  }
}

pub view StillHoldsDialog(deal: Dossier, contact: Contact, on.close) {
  live words = words_of(deal, contact)
  var ticked_ids = Set.of(@words.filter(it => it.fact.lifetime is not none).map(it => it.fact.id))
  live ticked = @words.filter(it => @ticked_ids.has(it.fact.id))

  // The rep is vouching for the facts' words, and not for their lifetimes.
  live decision = calls.deciding_on(@ticked.map(it => Fact { ..it.fact, lifetime: none }))

  <FormDialog title="{shown(contact.profile.name)}'s word still holds" on.close={on.close()}>
    <form
      on.submit={
        await Server.confirmations.renew(deal.summary.heading.id, contact.id, @decision.seen, form)
        on.close()
      }
    >
      <fieldset>
        <legend>"What they confirmed again"</legend>
        for word in @words key word.fact.id {
          fact = word.fact
          <div class="word">
            <label>
              <input
                type="checkbox"
                checked={@ticked_ids.has(fact.id)}
                on.change={
                  if checked { @ticked_ids.add(fact.id) } else { @ticked_ids.swap_remove(fact.id) }
                }
              />
              {shown(fact.text)}
            </label>
            if word.wording != fact.text {
              <small class="warning">"Confirmed when it read “{shown(word.wording)}”"</small>
            }
          </div>
        }
      </fieldset>
      <DayField label="When"/>
      <NoteField/>
      <Buttons submit="Record it" on.cancel={on.close()}/>
    </form>
  </FormDialog>
}
