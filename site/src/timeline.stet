// What has happened to a deal or to the playbook, newest first.
import locale
import time
import ../../share/entry_words { shown_entry }
import ../../share/typed { shown }
import ../../src/timeline { Entry }
import ./deal_parts { Move }

const recent_count = 5

pub view Timeline(entries: List<Entry>) {
  var shows_all = false

  <section>
    <h2>"History"</h2>
    if entries.is_empty() { <p class="empty">"No changes have been recorded yet."</p> }
    <ol class="list timeline">
      for index, entry in entries if @shows_all or index < recent_count key index {
        <li>
          <div>
            <p>
              if entry.actor is some(actor) {
                <b>{shown(actor.name)}</b> " "
                <span class="address">"({shown(actor.address)})"</span> " "
              }
              {shown_entry(entry.action)}
            </p>
            if entry.move is some(move) {
              <span class="badge wrap" class.danger={move.is_slip} class.success={not move.is_slip}>
                <Move from={move.from} to={move.to}/>
              </span>
            }
            <small>{when(entry)}</small>
          </div>
        </li>
      }
    </ol>
    if not @shows_all and entries.size > recent_count {
      <button class="link" on.click={@shows_all = true}>"Show all {entries.size} entries"</button>
    }
  </section>
}

// West of Greenwich, the reader's own time would put a slip on the day before the one they were
// shown.
fn when(entry: Entry) -> Text {
  if entry.actor is not none { return locale.date_time(entry.at) }
  "{locale.date(time.date(entry.at))}, 00:00 UTC"
}
