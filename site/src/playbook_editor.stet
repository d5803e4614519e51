// A manager's view of the playbook.
import calls
import icons { Icon }
import extra/sortable { Sortable }
import widgets/dialog
import ../../share/stages { Fact, Stage }
import ../../share/typed { shown }
import ../../src/playbook
import ./fact_line { FactLine }
import ./playbook_forms { LifetimeDialog, RenameDialog, RewordDialog }

pub view PlaybookEditor(saved: List<Stage>) {
  // A stage that has been dropped shows in its new place while the move is being saved.
  live ordered =
    with_moves(saved, Server.playbook.move_stage.pending.map(it => (it.args.id, it.args.before)))

  if saved.is_empty() {
    <div class="empty">
      <p>
        "There are no stages yet. Write your own, or start from four common ones and adapt them."
      </p>
      <button class="primary" on.click={await Server.playbook.use_suggested()}>
        "Use the suggested stages"
      </button>
    </div>
  } else {
    <Sortable
      items={@ordered}
      id={stage => stage.id}
      name={stage => Text(stage.name)}
      label="Stages"
      by_handle_only
      on.move={Server.playbook.move_stage(value.id, value.before)}
    >
      view row(stage) { <StageEditor stage={stage}/> }
    </Sortable>
  }
}

fn with_moves(take ordered: List<Stage>, moves: [(Text, Text?)]) -> List<Stage> {
  for (id, before) in moves {
    moved = ordered.remove(ordered.find_where(stage => stage.id == id) else continue)
    ordered.insert(ordered.find_where(stage => before == stage.id) else ordered.size, moved)
  }

  ordered
}

view StageEditor(stage: Stage) {
  live decision = calls.deciding_on(stage)
  var is_renaming = false

  <div class="stage">
    <div class="line">
      <h2>{shown(stage.name)}</h2>
      <LineButtons
        name={stage.name}
        on.edit={@is_renaming = true}
        on.remove={await Server.playbook.remove_stage(@decision.seen)}
      />
    </div>
    for fact in stage.facts {
      <FactEditor fact={fact} may_remove={stage.facts.size > 1}/>
    }
    <form
      class="row"
      on.submit={
        await Server.playbook.add_fact(stage.id, form)
        form.reset()
      }
    >
      <div>
        <input
          name="text"
          aria-label="New fact for {stage.name}"
          placeholder="Another fact"
          required
          autocomplete="off"
        />
      </div>
      <button aria-label="Add to {stage.name}">"Add"</button>
    </form>
    if @is_renaming {
      <RenameDialog stage={stage} on.close={@is_renaming = false}/>
    }
  </div>
}

view FactEditor(fact: Fact, may_remove: Bool) {
  live decision = calls.deciding_on(fact)
  var is_rewording = false
  var is_setting_lifetime = false

  <div class="line fact">
    <p><FactLine fact={fact}/></p>
    <button
      class="ghost icon small"
      aria-label="Set the lifetime of {fact.text}"
      data-tip="Lifetime"
      on.click={@is_setting_lifetime = true}
    >
      <Icon name={icons.hourglass}/>
    </button>
    <LineButtons
      name={fact.text}
      may_remove={may_remove}
      on.edit={@is_rewording = true}
      on.remove={await Server.playbook.remove_fact(@decision.seen)}
    />
  </div>
  if @is_rewording {
    <RewordDialog fact={fact} on.close={@is_rewording = false}/>
  }
  if @is_setting_lifetime {
    <LifetimeDialog fact={fact} on.close={@is_setting_lifetime = false}/>
  }
}

view LineButtons(name: Str, may_remove: Bool = true, on.edit, on.remove) {
  <button class="ghost icon small" aria-label="Edit {name}" data-tip="Edit" on.click={on.edit()}>
    <Icon name={icons.pencil}/>
  </button>
  <button
    class="ghost icon small"
    aria-label="Remove {name}"
    data-tip="Remove"
    disabled={not may_remove}
    on.click={
      detail = "Its confirmations will never count again, even if you add it back. Deals may move."
      if await dialog.confirm(
        "Remove “{shown(name)}”?",
        detail: detail,
        accept: "Remove",
        is_destructive: true,
      ) {
        await on.remove()
      }
    }
  >
    <Icon name={icons.trash_2}/>
  </button>
}
