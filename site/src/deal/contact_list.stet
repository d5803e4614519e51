// The people at a deal's customer, and how much of the deal rests on each.
import avatar { Avatar }
import locale
import ../../../share/standing
import ../../../share/typed { shown }
import ../../../src/contacts { Contact }
import ../../../src/dossier { Dossier }
import ../deal_parts { count_stages }
import ./contact_forms { ContactMenu, NewContactDialog }
import ./still_holds { StillHoldsButton, StillHoldsDialog }

pub view ContactList(deal: Dossier, edit imagined_ids: List<Text>) {
  var is_adding = false
  var renewing_id: Text? = none

  fn toggle(id: Str) {
    if @imagined_ids.has(id) {
      @imagined_ids.retain(it => it != id)
    } else {
      @imagined_ids.push(id)
    }
  }

  <section>
    <header>
      <h2>"Contacts"</h2>
      <button class="small" on.click={@is_adding = true}>"Add contact"</button>
    </header>
    if @is_adding {
      <NewContactDialog deal={deal} on.close={@is_adding = false}/>
    }
    if deal.contacts.is_empty() {
      <p class="empty">
        "Add the people you're talking to at {shown(deal.summary.heading.customer)}."
      </p>
    }
    <ul class="list contacts">
      for contact in deal.contacts.sorted_by(it => it.left_on is not none) {
        <ContactRow
          deal={deal}
          contact={contact}
          is_imagined={@imagined_ids.has(contact.id)}
          on.imagine={toggle(contact.id)}
          on.renew={@renewing_id = contact.id}
        />
      }
    </ul>

    // Inside the list, its small print would be cut to one line.
    for contact in deal.contacts if contact.id == @renewing_id {
      <StillHoldsDialog deal={deal} contact={contact} on.close={@renewing_id = none}/>
    }
  </section>
}

view ContactRow(deal: Dossier, contact: Contact, is_imagined: Bool, on.imagine, on.renew) {
  live name = contact.profile.name
  live is_open = deal.summary.heading.status is :open

  <li>
    <Avatar name={@name}/>
    <div>
      <b>{shown(@name)}</b>
      if @is_open and deal.summary.key_contact == contact {
        " " <span class="badge warning">"Key"</span>
      }
      <small>{shown(contact.profile.job)}</small>
      if contact.left_on is some(day) {
        <p class="weight danger">"Left on {locale.date(day)}"</p>
      } else if @is_open {
        <Weight deal={deal} contact={contact}/>
      }
      <StillHoldsButton deal={deal} contact={contact} on.press={on.renew()}/>
    </div>
    if @is_open and contact.left_on is none {
      <button
        class="small"
        aria-label="What if {@name} left?"
        aria-pressed={is_imagined}
        class.primary={is_imagined}
        on.click={on.imagine()}
      >
        "What if"
      </button>
    }
    <ContactMenu deal={deal} contact={contact}/>
  </li>
}

view Weight(deal: Dossier, contact: Contact) {
  fall = deal.summary.level - standing.level_without(deal.playbook, deal.evidence, contact.id)

  if fall > 0 {
    <p class="weight warning">"Leaving would cost {count_stages(fall)}"</p>
  } else {
    <p class="weight muted">"Leaving would cost no stage"</p>
  }
}
