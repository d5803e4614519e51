// What has happened to a deal or to the playbook, newest first.
import locale
import ../../src/timeline { Entry }

const recent_count = 5

pub view Timeline(entries: List<Entry>) {
  var shows_all = false

  <section>
    <h2>"History"</h2>
    if entries.is_empty() { <p class="empty">"No changes have been recorded yet."</p> }
    <ol class="list timeline">
      for index, entry in entries if @shows_all or index < recent_count key index {
        <li>
          <div>
            <p>
              <b>{entry.user}</b> " "
              <span class="address">"({entry.address})"</span>
              " {entry.action}"
            </p>
            if entry.move is some(move) {
              <span class="badge" class.danger={move.is_slip} class.success={not move.is_slip}>
                "{move.from} → {move.to}"
              </span>
            }
            <small>{locale.date_time(entry.at)}</small>
          </div>
        </li>
      }
    </ol>
    if not @shows_all and entries.size > recent_count {
      <button class="link" on.click={@shows_all = true}>"Show all {entries.size} entries"</button>
    }
  </section>
}
