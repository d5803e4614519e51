// The button and the form that open a deal.
import icons { Icon }
import router
import text_search
import widgets/combobox
import ../../share/typed { shown }
import ../../src/customers
import ../../src/deals
import ./forms { Buttons, FormDialog }
import ./layout { Field }

pub view NewDealButton() {
  var is_open = false

  <button class="primary" on.click={@is_open = true}><Icon name={icons.plus}/>"New deal"</button>
  if @is_open { <NewDealDialog on.close={@is_open = false}/> }
}

view NewDealDialog(on.close) {
  live known = Server.customers.names()
  var customer = ""
  live matches = (@known else []).filter(name => text_search.contains(name, @customer))

  <FormDialog title="Open a deal" on.close={on.close()}>
    // allow(unchecked-edit): the customer starts blank, and the form replaces nothing.
    <form
      on.submit={
        id = await Server.deals.open(form)
        router.push("/deals/{id}")
      }
    >
      <div>
        <label>
          "Customer"
          <combobox.Combobox
            name="customer"
            required
            text={@customer}
            options={@matches}
            on.input={@customer = value}
            on.pick={@customer = value}
          >
            view row(name) { {shown(name)} }
          </combobox.Combobox>
        </label>
      </div>
      <Field label="What they'd buy" name="title" required autocomplete="off"/>
      <Field label="Value in dollars" name="value" inputmode="numeric" required autocomplete="off"/>
      <Buttons submit="Open deal" on.cancel={on.close()}/>
    </form>
  </FormDialog>
}
