// Keeps the saved data up with the calendar. Every change does that, whatever else it's for.
part of state

// The day on which every deal is judged. A clock can be put back, but this doesn't follow it, or
// time alone would move a deal forward.
pub fn State.today(self, now: Moment) -> Day { max(expiry.day_of(now), @caught_up_to) }

fn State.has_lifetimes(self) -> Bool {
  @playbook.any(stage => stage.facts.any(fact => fact.lifetime is not none))
}

// While nothing can expire the day isn't saved, so a clock that's wrong then leaves no trace.
fn catch_up(before: State, edit after: State, now: Moment) {
  if not before.has_lifetimes() and not after.has_lifetimes() { return }

  after.caught_up_to = before.today(now)
}
