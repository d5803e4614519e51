// The people at a deal's customer, and how much of the deal rests on each.
import avatar { Avatar }
import locale
import ../../../share/standing
import ../../../share/typed { shown }
import ../../../src/contacts { Contact }
import ../../../src/dossier { Dossier }
import ../deal_parts { count_stages }
import ./contact_forms { ContactMenu, NewContactDialog }
import ./still_holds { StillHoldsButton, StillHoldsDialog }
import ./what_if { WhatIfButton, what_if_state }

pub view ContactList(deal: Dossier, what_if: what_if_state) {
  var is_adding = false
  var renewing_id: Text? = none

  <section>
    <header>
      <h2>"Contacts"</h2>
      <button class="small" on.click={@is_adding = true}>"Add contact"</button>
    </header>
    if @is_adding {
      <NewContactDialog deal={deal} on.close={@is_adding = false}/>
    }
    if deal.contacts.is_empty() {
      <p class="empty">
        "Add the people you're talking to at {shown(deal.summary.heading.customer)}."
      </p>
    }
    <ul class="list contacts">
      for contact in deal.contacts.sorted_by(it => it.left_on is not none) {
        <ContactRow
          deal={deal}
          contact={contact}
          what_if={what_if}
          on.renew={@renewing_id = contact.id}
        />
      }
    </ul>

    // Its button goes if the contact leaves or the deal is closed, but this stays filled in.
    for contact in deal.contacts if contact.id == @renewing_id {
      <StillHoldsDialog deal={deal} contact={contact} on.close={@renewing_id = none}/>
    }
  </section>
}

view ContactRow(deal: Dossier, contact: Contact, what_if: what_if_state, on.renew) {
  live name = contact.profile.name
  live is_open = deal.summary.heading.status is :open

  <li>
    <Avatar name={@name}/>
    <div>
      <b>{shown(@name)}</b>
      if @is_open and deal.summary.key_contact == contact {
        " " <span class="badge warning">"Key"</span>
      }
      <small>{shown(contact.profile.job)}</small>
      if contact.left_on is some(day) {
        <p class="weight danger">"Left on {locale.date(day)}"</p>
      } else if @is_open {
        <Weight deal={deal} contact={contact}/>
      }
      <StillHoldsButton deal={deal} contact={contact} on.press={on.renew()}/>
    </div>
    if @is_open and contact.left_on is none {
      <WhatIfButton contact={contact} what_if={what_if}/>
    }
    <ContactMenu deal={deal} contact={contact}/>
  </li>
}

view Weight(deal: Dossier, contact: Contact) {
  fall = deal.summary.level - standing.level_without(deal.playbook, deal.evidence, contact.id)

  if fall > 0 {
    <p class="weight warning">"Leaving would cost {count_stages(fall)}"</p>
  } else {
    <p class="weight muted">"Leaving would cost no stage"</p>
  }
}
