// The buttons that edit, hand over, close and reopen a deal.
import calls
import editing { Draft }
import icons { Icon }
import widgets/dialog
import widgets/menus
import widgets/toasts
import ../../../share/standing
import ../../../share/typed { shown }
import ../../../src/customers
import ../../../src/deals { Heading, Outcome }
import ../../../src/dossier { Dossier }
import ../../../src/people
import ../forms { Buttons, FormDialog }
import ../layout { Field }

pub view DealActions(deal: Dossier) {
  live heading = deal.summary.heading
  live decision = calls.deciding_on(@heading)
  var is_editing = false
  var is_renaming = false
  var is_handing_over = false

  fn close_as(outcome: Outcome) {
    detail = "It will leave the pipeline. You can reopen it later."
    if await dialog.confirm(
      "Close this deal as {outcome.name}?",
      detail: detail,
      accept: "Close it",
    ) {
      await Server.deals.close(@decision.seen, outcome)
    }
  }

  if deal.may_change {
    if deal.may_win and standing.is_at_last_stage(deal.playbook, deal.evidence) {
      <button class="primary" on.click={await close_as(:won)}>
        <Icon name={icons.trophy}/>"Close as won"
      </button>
    }
    <menus.Menu>
      view label() { "Manage" <Icon name={icons.chevron_down}/> }
      <menus.MenuItem on.click={@is_editing = true}>"Edit name or value"</menus.MenuItem>
      <menus.MenuItem on.click={@is_renaming = true}>"Rename the customer"</menus.MenuItem>
      if deal.may_hand_over {
        <menus.MenuItem on.click={@is_handing_over = true}>"Hand to another rep"</menus.MenuItem>
      }
      <menus.MenuItem on.click={await close_as(:lost)}>"Close as lost"</menus.MenuItem>
    </menus.Menu>
  } else {
    <button on.click={await Server.deals.reopen(@decision.seen)}>"Reopen"</button>
  }
  if @is_editing {
    <DealEditor heading={@heading} on.close={@is_editing = false}/>
  }
  if @is_renaming {
    <CustomerEditor heading={@heading} on.close={@is_renaming = false}/>
  }
  if @is_handing_over {
    <HandOverDialog heading={@heading} on.close={@is_handing_over = false}/>
  }
}

view DealEditor(heading: Heading, on.close) {
  var draft = Draft.of(heading.details)

  <FormDialog title="Edit the deal" on.close={on.close()}>
    <form
      edits={edit @draft}
      key={heading.id}
      on.submit={
        await Server.deals.update(heading.id, form)
        on.close()
      }
    >
      <Field label="What they'd buy" value={edit @draft.title} required/>
      <Field label="Value in dollars" value={edit @draft.value} inputmode="numeric" required/>
      <Buttons submit="Save" on.cancel={on.close()}/>
    </form>
  </FormDialog>
}

view CustomerEditor(heading: Heading, on.close) {
  var draft = Draft.of(heading.customer)

  <FormDialog title="Rename the customer" on.close={on.close()}>
    <p class="muted">"The new name will show on all of their deals."</p>
    <form
      edits={edit @draft}
      key={heading.id}
      on.submit={
        await Server.customers.rename(heading.id, form)
        on.close()
      }
    >
      <Field label="Name" value={edit @draft} required/>
      <Buttons submit="Save" on.cancel={on.close()}/>
    </form>
  </FormDialog>
}

view HandOverDialog(heading: Heading, on.close) {
  live colleagues = Server.people.colleagues()
  live decision = calls.deciding_on(heading)

  <FormDialog title="Hand this deal over" on.close={on.close()}>
    <p>
      "Its confirmations go with it, and {shown(heading.rep)} will no longer be able to add any."
    </p>
    <form
      on.submit={
        await Server.deals.hand_over(@decision.seen, form)
        toasts.show("The deal has been handed over.", kind: :success)
        on.close()
      }
    >
      <label>
        "New rep"
        <select name="rep_id" required>
          <option value="">"Choose someone"</option>
          for person in (@colleagues else []) if person.id != heading.rep_id {
            <option value={person.id}>{shown(person.name)}</option>
          }
        </select>
      </label>
      <Buttons submit="Hand over" on.cancel={on.close()}/>
    </form>
  </FormDialog>
}
