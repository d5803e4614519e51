// Keeps the saved data up with the calendar. Every change does that, whatever else it's for, by
// saving the slips that time alone has brought since the last one.
part of state

// The day on which every deal is judged. A clock can be put back, but this doesn't follow it, or
// time alone would move a deal forward.
pub fn State.today(self, now: Moment) -> Day {
  claim result == day_reached(now, @caught_up_to)

  max(expiry.day_of(now), @caught_up_to)
}

fn State.has_lifetimes(self) -> Bool {
  claim result == can_expire(@playbook)

  @playbook.any(stage => stage.facts.any(fact => fact.lifetime is not none))
}

fn catch_up(before: State, edit after: State, now: Moment) {
  today = before.today(now)
  save_slips(before, edit after.slips, today)
  after.caught_up_to = day_to_save(before, after, today)
}

// While nothing can expire the day isn't saved, so a clock that's wrong then leaves no trace.
fn day_to_save(before: State, after: State, today: Day) -> Day {
  claim result == day_saved(before.playbook, after.playbook, after.caught_up_to, today)

  if before.has_lifetimes() or after.has_lifetimes() { today } else { after.caught_up_to }
}

// These slips came before the change, so they're worked out from the rows as they were.
fn save_slips(before: State, edit saved: SlipTable, today: Day) {
  claim if identical(old saved, before.slips) { are_slips_recorded(before, saved, today) }
  claim every key: (Text, Day) {
    (old saved).row(key) is none or identical(saved.row(key), (old saved).row(key))
  }

  if today == before.caught_up_to or not before.has_lifetimes() { return }

  due = all_unsaved_slips(before, today)
  for done, (key, entry) in due {
    invariant every i in 0..done {
      saved.row(due[i].0) is not none and (old saved).row(due[i].0) is none
    }

    invariant every other: (Text, Day) {
      identical(saved.row(other), (old saved).row(other))
        or ((old saved).row(other) is none
          and before.is_slip_due(other.0, other.1, today)
          and slip_in(saved, other) is some(added)
          and before.is_slip_entry(other.0, other.1, added))
    }

    saved.insert(key, Private(key.0, entry))
  }
}

fn all_unsaved_slips(db: State, today: Day) -> List<((Text, Day), SlipEntry)> {
  claim every (key, entry) in result {
    db.is_slip_due(key.0, key.1, today) and db.is_slip_entry(key.0, key.1, entry)
  }

  claim every key: (Text, Day) {
    if db.is_slip_due(key.0, key.1, today) {
      any row in result { row.0 == key }
    }
  }

  open_ids = db.deals.all_by(it => it.open_with).keys()
  prove every id: Text {
    if db.deal(id)?.status == :open { open_ids.has(id) }
  }

  var found = List<((Text, Day), SlipEntry)>()
  for done, deal_id in open_ids {
    invariant every (key, entry) in found {
      db.is_slip_due(key.0, key.1, today) and db.is_slip_entry(key.0, key.1, entry)
    }

    invariant every i in 0..done {
      every day: Day {
        if db.is_slip_due(open_ids[i], day, today) {
          any row in found { row.0 == (open_ids[i], day) }
        }
      }
    }

    deal = deal_in(db.deals.get(deal_id)) else never
    own = db.unsaved_slips(deal, private_rows.read_as(deal_id), today)
    found.append(own.map(((day, entry)) => ((deal_id, day), entry)))
  }

  found
}

// The slips since the last change, which the next one will save. `reader` is for the deal.
fn State.unsaved_slips(self, deal: Deal, reader: Reader, today: Day) -> List<(Day, SlipEntry)> {
  spec id = reader.owner
  proved require @deal(reader.owner) == deal
  claim every (day, entry) in result {
    @is_slip_due(id, day, today) and @is_slip_entry(id, day, entry)
  }

  claim every day: Day {
    if @is_slip_due(id, day, today) {
      any row in result { row.0 == day }
    }
  }

  if deal.status is not :open { return [] }

  evidence = @evidence_for(deal, reader, @caught_up_to)
  proof days_agree(self, id, evidence)
  entries_before = @history.count_under(reader.owner)
  slips.through(@playbook, evidence, today).map(slip => {
    (from, to) =
      (standing.level_name(@playbook, slip.from), standing.level_name(@playbook, slip.to))
    facts = slip.facts.map(fact => fact.text)
    (slip.day, SlipEntry { entries_before, move: Move { from, to, is_slip: true }, facts })
  })
}

// All of a deal's slips in order, so that its history is the same before and after they're saved.
pub fn State.slips_for(self, deal: Deal, reader: Reader, today: Day) -> List<(Day, SlipEntry)> {
  proved require @deal(reader.owner) == deal

  saved = @slips.all().under(reader.owner).to_list().map(((key, stored)) => {
    (key.1, copy (stored.read(reader) else panic("a slip's owner is the deal it's under")))
  })

  saved + @unsaved_slips(deal, reader, today)
}

// ## For proofs

// Each of the store's rules is proved through `catch_up`, for every mutation. These stand in for
// its helpers, and are opaque so that those proofs don't get lost in the calendar.

spec fn day_reached(now: Moment, saved: Day) -> Day {
  opaque

  claim result >= saved

  clock = time.date(now).day_number()
  if clock < saved { saved } else { clock }
}

spec fn can_expire(playbook: [Stage]) -> Bool {
  opaque

  any stage in playbook {
    any fact in stage.facts { fact.lifetime is not none }
  }
}

spec fn day_saved(before: [Stage], after: [Stage], saved: Day, today: Day) -> Day {
  opaque

  if can_expire(before) or can_expire(after) { today } else { saved }
}
