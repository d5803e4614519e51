// The stages, and the facts that each requires. Managers get the editor.
import ../../share/stages { Stage }
import ../../share/typed { shown }
import ../../src/account
import ../../src/playbook
import ./fact_line { FactLine }
import ./layout { Shell }
import ./playbook_editor { PlaybookEditor }
import ./playbook_forms { NewStageButton }
import ./timeline { Timeline }

view PlaybookScreen() at "/playbook" in Shell {
  live listed = await Server.playbook.list()
  live changes = await Server.playbook.changes()
  live is_manager = await Server.account.is_manager()

  <title>"Playbook · Says Who"</title>
  <main class="flow narrow">
    <header>
      <h1>"Playbook"</h1>
      if @is_manager { <NewStageButton/> }
    </header>
    <p class="muted">
      "A deal reaches a stage when current contacts have confirmed all of its facts, and all of those above it."
      " If a fact has a lifetime, each confirmation of it expires after that many days."
      if @is_manager { " A change here applies to every open deal at once." }
    </p>
    if @is_manager {
      <PlaybookEditor saved={@listed}/>
    } else {
      if @listed.is_empty() {
        <p class="empty">"Your manager hasn't listed any stages yet."</p>
      }
      for stage in @listed { <StageCard stage={stage}/> }
    }
    <Timeline entries={@changes}/>
  </main>
}

view StageCard(stage: Stage) {
  <div class="card">
    <h2>{shown(stage.name)}</h2>
    <ul>
      for fact in stage.facts { <li><FactLine fact={fact}/></li> }
    </ul>
  </div>
}
