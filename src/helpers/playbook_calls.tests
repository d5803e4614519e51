// Reads and changes the playbook, as the page would.
import calls { Edit }
import server/scenarios { TestClient }
import ../../share/stages { Fact, Lifetime, Stage }
import ../playbook
import ./accounts { invited }

// The facts' numbers in the suggested playbook.
pub const need = 0
pub const budget = 2
pub const signer = 3
pub const first_choice = 5
pub const signing_date = 7
pub const all_facts: List<Int> = [0, 1, 2, 3, 4, 5, 6, 7]

// Returns Meg, a manager who has set up the four suggested stages, of two facts each.
pub fn manager_with_playbook() -> TestClient {
  (meg, _) = invited("Meg", :manager)
  meg.send(Server.playbook.use_suggested())
  meg
}

pub fn stage_at(client: TestClient, index: Size) -> Stage {
  copy client.send(Server.playbook.list())[index]
}

// Facts are numbered through the whole playbook, so 0 and 1 are the first stage's.
pub fn fact_at(client: TestClient, number: Int) -> Fact {
  copy client.send(Server.playbook.list()).flat_map(stage => stage.facts)[number]
}

pub fn give_lifetime(manager: TestClient, number: Int, lifetime: Lifetime?) {
  fact = fact_at(manager, number)
  _ = manager.send(Server.playbook.set_lifetime(fact.id, Edit.of(fact.lifetime, lifetime)))
}

// The server refuses these two if the fact or the stage has changed since the test got it.
pub fn reword_fact(manager: TestClient, fact: Fact, text: Str) {
  _ = manager.send(Server.playbook.reword_fact(fact.id, Edit.of(fact.text, text)))
}

pub fn rename_stage(manager: TestClient, stage: Stage, name: Str) {
  _ = manager.send(Server.playbook.rename_stage(stage.id, Edit.of(stage.name, name)))
}
