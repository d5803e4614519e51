// The dialogs that add a stage, rename one, reword a fact and set its lifetime.
import editing { Draft }
import icons { Icon }
import ../../share/stages { Fact, Stage }
import ../../share/typed { shown }
import ../../src/playbook
import ./forms { Buttons, FormDialog }
import ./layout { Field }

pub view NewStageButton() {
  var is_open = false

  <button on.click={@is_open = true}><Icon name={icons.plus}/>"New stage"</button>
  if @is_open {
    <FormDialog title="Add a stage" on.close={@is_open = false}>
      <form
        on.submit={
          await Server.playbook.add_stage(form)
          @is_open = false
        }
      >
        <Field label="Name" name="name" required autocomplete="off"/>
        <Field label="A fact that it requires" name="first_fact" required autocomplete="off"/>
        <Buttons submit="Add stage" on.cancel={@is_open = false}/>
      </form>
    </FormDialog>
  }
}

pub view RenameDialog(stage: Stage, on.close) {
  var draft = Draft.of(stage.name)

  <FormDialog title="Rename the stage" on.close={on.close()}>
    <form
      edits={edit @draft}
      key={stage.id}
      on.submit={
        await Server.playbook.rename_stage(stage.id, form)
        on.close()
      }
    >
      <Field label="Name" value={edit @draft} required/>
      <Buttons submit="Save" on.cancel={on.close()}/>
    </form>
  </FormDialog>
}

pub view RewordDialog(fact: Fact, on.close) {
  var draft = Draft.of(fact.text)

  <FormDialog title="Reword the fact" on.close={on.close()}>
    <p class="muted">
      "Its confirmations will still count. To ask for something different, add a new fact."
    </p>
    <form
      edits={edit @draft}
      key={fact.id}
      on.submit={
        await Server.playbook.reword_fact(fact.id, form)
        on.close()
      }
    >
      <Field label="Fact" value={edit @draft} required/>
      <Buttons submit="Save" on.cancel={on.close()}/>
    </form>
  </FormDialog>
}

pub view LifetimeDialog(fact: Fact, on.close) {
  var draft = Draft.of(fact.lifetime)

  <FormDialog title="How long does “{shown(fact.text)}” last?" on.close={on.close()}>
    <p class="muted">
      "A confirmation expires this many days after it was given, or never if you leave this blank. That goes for the ones already recorded too, so deals may move."
    </p>
    <form
      edits={edit @draft}
      key={fact.id}
      on.submit={
        await Server.playbook.set_lifetime(fact.id, form)
        on.close()
      }
    >
      <Field label="Lifetime in days" value={edit @draft} inputmode="numeric"/>
      <Buttons submit="Save" on.cancel={on.close()}/>
    </form>
  </FormDialog>
}
