// Keeps the saved data up with the calendar. Every change does that, whatever else it's for, by
// saving the slips that time alone has brought since the last one.
part of state

// The day on which every deal is judged. A clock can be put back, but this doesn't follow it, or
// time alone would move a deal forward.
pub fn State.today(self, now: Moment) -> Day { max(expiry.day_of(now), @caught_up_to) }

fn State.has_lifetimes(self) -> Bool {
  @playbook.any(stage => stage.facts.any(fact => fact.lifetime is not none))
}

// While nothing can expire the day isn't saved, so a clock that's wrong then leaves no trace.
fn catch_up(before: State, edit after: State, now: Moment) {
  if not before.has_lifetimes() and not after.has_lifetimes() { return }

  today = before.today(now)
  after.caught_up_to = today
  if today == before.caught_up_to { return }

  // These slips came before the change, so they're worked out from the rows as they were.
  for deal_id in before.deals.all_by(it => it.open_with).keys() {
    deal = deal_in(before.deals.get(deal_id)) else never
    for (day, entry) in before.unsaved_slips(deal, private_rows.read_as(deal_id), today) {
      after.slips.insert((deal_id, day), Private(deal_id, entry))
    }
  }
}

// The slips since the last change, which the next one will save. `reader` is for the deal.
fn State.unsaved_slips(self, deal: Deal, reader: Reader, today: Day) -> List<(Day, SlipEntry)> {
  if deal.status is not :open { return [] }

  evidence = @evidence_for(deal, reader, @caught_up_to)
  entries_before = @history.count_under(reader.owner)
  slips.through(@playbook, evidence, today).map(slip => {
    (from, to) =
      (standing.level_name(@playbook, slip.from), standing.level_name(@playbook, slip.to))
    facts = slip.facts.map(fact => fact.text)
    (slip.day, SlipEntry { entries_before, move: Move { from, to, is_slip: true }, facts })
  })
}

// All of a deal's slips in order, so that its history is the same before and after they're saved.
pub fn State.slips_for(self, deal: Deal, reader: Reader, today: Day) -> List<(Day, SlipEntry)> {
  saved = @slips.all().under(reader.owner).to_list().map(((key, stored)) => {
    (key.1, copy (stored.read(reader) else panic("a slip's owner is the deal it's under")))
  })

  saved + @unsaved_slips(deal, reader, today)
}
