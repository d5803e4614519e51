// Reads a history from the server, as a line for each entry.
import time
import server/scenarios { TestClient }
import ../playbook
import ../timeline { Entry }
import ./deal_calls { dossier_of }

// A slip has its exact time in place of a name.
fn line_of(entry: Entry) -> Text {
  line: Text = "{entry.actor?.name else Text("{entry.at}")} {entry.action}"
  move = entry.move else return line
  direction = if move.is_slip { "down" } else { "up" }
  "{line}: {direction} from {move.from} to {move.to}"
}

// These two are newest first, as on the page.
pub fn history_lines(client: TestClient, deal_id: Str) -> List<Text> {
  dossier_of(client, deal_id).history.map(line_of)
}

pub fn playbook_lines(client: TestClient) -> List<Text> {
  client.send(Server.playbook.changes()).map(line_of)
}

// The entries since the nine that a scene from lifetimes.tests begins with, oldest first. Time
// passes in those, so a person's line starts with its day.
pub fn news(client: TestClient, deal_id: Str) -> List<Text> {
  dossier_of(client, deal_id).history.reversed()[9..].map(entry => {
    if entry.actor is none { line_of(entry) } else { "{time.date(entry.at)} {line_of(entry)}" }
  })
}
