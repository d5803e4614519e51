// A rep's buttons for recording a confirmation, asking for it again and withdrawing it.
import calls
import icons { Icon }
import locale
import widgets/dialog
import ../../../share/stages { Fact }
import ../../../share/typed { shown }
import ../../../src/confirmations
import ../../../src/contacts { Contact }
import ../../../src/dossier { Confirmation, Dossier }
import ../forms { Buttons, DayField, FormDialog, NoteField }
import ./contact_forms { NewContactDialog }

pub view ConfirmButton(deal: Dossier, fact: Fact) {
  live is_confirmed = deal.evidence.confirms(fact)
  live label = if @is_confirmed { "Who else?" } else { "Says who?" }
  var is_open = false

  <button
    class="small"
    class.ghost={@is_confirmed}
    aria-label="{@label} {fact.text}"
    on.click={@is_open = true}
  >
    {@label}
  </button>
  if @is_open {
    <ConfirmationDialog deal={deal} fact={fact} on.close={@is_open = false}/>
  }
}

pub view AskAgainButton(deal: Dossier, fact: Fact, contact: Contact) {
  var is_open = false

  <button
    class="link ask-again"
    aria-label="Ask again: {contact.profile.name}, {fact.text}"
    on.click={@is_open = true}
  >
    "Ask again"
  </button>
  if @is_open {
    <ConfirmationDialog deal={deal} fact={fact} asked_id={contact.id} on.close={@is_open = false}/>
  }
}

// Whether this contact's word would be one more than the fact has now.
fn could_confirm(deal: Dossier, fact: Fact, contact: Contact) -> Bool {
  evidence = deal.evidence
  contact.left_on is none
    and not evidence.statements.any(it => it.contact_id == contact.id and evidence.backs(fact, it))
}

// `asked_id` is the contact who is chosen to begin with.
view ConfirmationDialog(deal: Dossier, fact: Fact, asked_id: Str = "", on.close) {
  // The rep is vouching for the fact's words, and not for its lifetime.
  live decision = calls.deciding_on(Fact { ..fact, lifetime: none })
  var contact_id = Text(asked_id)
  var is_adding = false

  <FormDialog title="“{shown(fact.text)}”" on.close={on.close()}>
    <form
      on.submit={
        await Server.confirmations.add(deal.summary.heading.id, @decision.seen, @contact_id, form)
        on.close()
      }
    >
      <div>
        <label>
          "Who confirmed it"
          <select required value={edit @contact_id}>
            <option value="">"Choose a contact"</option>
            for contact in deal.contacts
                if contact.id == @contact_id
                  or contact.id == asked_id
                  or could_confirm(deal, fact, contact) {
              <option value={contact.id}>{shown(contact.profile.name)}</option>
            }
          </select>
        </label>
        <button type="button" class="link" on.click={@is_adding = true}>"Add someone new"</button>
      </div>
      <DayField label="When"/>
      <NoteField/>
      <Buttons submit="Record it" on.cancel={on.close()}/>
    </form>
  </FormDialog>
  if @is_adding {
    <NewContactDialog deal={deal} on.add={@contact_id = value} on.close={@is_adding = false}/>
  }
}

pub view WithdrawButton(deal_id: Str, confirmation: Confirmation, is_latest: Bool) {
  live name = confirmation.contact.profile.name
  live which: Text = if is_latest { "" } else { " of {locale.date(confirmation.day)}" }

  <button
    class="ghost icon small withdraw"
    aria-label="Withdraw {@name}: {confirmation.wording}{@which}"
    data-tip="Withdraw"
    on.click={
      question: Text = "Withdraw {shown(@name)}'s confirmation{@which}?"
      detail = "The deal may fall back. Its history will keep a record."
      if await dialog.confirm(question, detail: detail, accept: "Withdraw", is_destructive: true) {
        await Server.confirmations.withdraw(deal_id, confirmation.id)
      }
    }
  >
    <Icon name={icons.x}/>
  </button>
}
