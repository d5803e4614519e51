// The forms that add a contact, edit one, and mark that one has left.
import calls
import editing { Draft }
import icons { Icon }
import widgets/menus
import ../../../share/standing
import ../../../share/typed { shown }
import ../../../src/contacts { Contact }
import ../../../src/dossier { Dossier }
import ../deal_parts { stage_name }
import ../forms { Buttons, DayField, FormDialog }
import ../layout { Field }

// `on.add` is given the new contact's id.
pub view NewContactDialog(deal: Dossier, on.add: Text, on.close) {
  <FormDialog title="Add a contact at {shown(deal.summary.heading.customer)}" on.close={on.close()}>
    <form
      on.submit={
        id = await Server.contacts.add(deal.summary.heading.id, form)
        on.add(id)
        on.close()
      }
    >
      <Field label="Name" name="name" required autocomplete="off"/>
      <Field label="Job title" name="job" autocomplete="off"/>
      <Buttons submit="Add" on.cancel={on.close()}/>
    </form>
  </FormDialog>
}

pub view ContactMenu(deal: Dossier, contact: Contact) {
  live deal_id = deal.summary.heading.id
  live decision = calls.deciding_on(contact)
  var is_editing = false
  var is_marking = false

  <menus.Menu class="ghost icon small" aria-label="More for {contact.profile.name}">
    view label() { <Icon name={icons.ellipsis}/> }
    <menus.MenuItem on.click={@is_editing = true}>"Edit name or job"</menus.MenuItem>
    if contact.left_on is none {
      <menus.MenuItem on.click={@is_marking = true}>"They've left"</menus.MenuItem>
    } else {
      <menus.MenuItem on.click={await Server.contacts.mark_present(@deal_id, @decision.seen)}>
        "They're still there"
      </menus.MenuItem>
    }
  </menus.Menu>
  if @is_editing {
    <ContactEditor deal_id={@deal_id} contact={contact} on.close={@is_editing = false}/>
  }
  if @is_marking {
    <DepartureDialog deal={deal} contact={contact} on.close={@is_marking = false}/>
  }
}

view ContactEditor(deal_id: Str, contact: Contact, on.close) {
  var draft = Draft.of(contact.profile)

  <FormDialog title="Edit {shown(contact.profile.name)}" on.close={on.close()}>
    <p class="muted">"If someone else has taken over their job, add a new contact instead."</p>
    <form
      edits={edit @draft}
      key={contact.id}
      on.submit={
        await Server.contacts.update(deal_id, contact.id, form)
        on.close()
      }
    >
      <Field label="Name" value={edit @draft.name} required/>
      <Field label="Job title" value={edit @draft.job}/>
      <Buttons submit="Save" on.cancel={on.close()}/>
    </form>
  </FormDialog>
}

view DepartureDialog(deal: Dossier, contact: Contact, on.close) {
  live heading = deal.summary.heading
  live decision = calls.deciding_on(contact)
  live level = standing.level_without(deal.playbook, deal.evidence, contact.id)

  <FormDialog title="Has {shown(contact.profile.name)} left?" on.close={on.close()}>
    <p>"Their confirmations will stop counting, in every deal with {shown(@heading.customer)}."</p>
    if @level < deal.summary.level and @heading.status is :open {
      <p class="alert warning">"This deal will fall to {stage_name(deal.playbook, @level)}."</p>
    }
    <form
      on.submit={
        await Server.contacts.mark_left(@heading.id, @decision.seen, form)
        on.close()
      }
    >
      <DayField label="Their last day"/>
      <Buttons submit="Mark as left" on.cancel={on.close()}/>
    </form>
  </FormDialog>
}
