// The stages, and the facts that each requires.
import ../../src/playbook
import ./layout { Shell }

view PlaybookScreen() at "/playbook" in Shell {
  live stages = await Server.playbook.list()

  <main class="flow narrow">
    <h1>"Playbook"</h1>
    <ol>
      for stage in @stages { <li>{stage.name}</li> }
    </ol>
  </main>
}
