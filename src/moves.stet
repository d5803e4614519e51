// What `State.rules` asks of the history when a deal's stage moves, or its buyers change. All of
// this is for proofs.
part of state

// If the deal was open and is now at another stage, a new entry says from where to where.
pub spec fn is_any_move_recorded(before: State, after: State, deal_id: Str, today: Day) -> Bool {
  opaque

  if before.deal(deal_id)?.status != :open { return true }
  if before.stage(deal_id, today)?.id == after.stage(deal_id, today)?.id { return true }

  any id: Text {
    before.history.row((deal_id, id)) is none
      and after.entry(deal_id, id)?.move is some(move)
      and move.from == before.stage_name(deal_id, today)
      and move.to == after.stage_name(deal_id, today)
      and move.is_slip
        == (after.level(deal_id, :current, today) < before.level(deal_id, :current, today))
  }
}

// Whether time alone takes this open deal to an earlier stage on that day, which is one of those
// that have begun since the last change.
pub spec fn State.is_slip_due(self, deal_id: Str, day: Day, today: Day) -> Bool {
  @deal(deal_id)?.status == :open
    and @caught_up_to < day <= today
    and @level(deal_id, :current, day) < @level(deal_id, :current, day - 1)
}

// Whether the entry gives that day's move, and comes after just the entries that the deal has now.
pub spec fn State.is_slip_entry(self, deal_id: Str, day: Day, entry: SlipEntry) -> Bool {
  day > expiry.first_day
    and entry.move.from == @stage_name(deal_id, day - 1)
    and entry.move.to == @stage_name(deal_id, day)
    and entry.move.is_slip
    and entry.entries_before == @history.count_in(:under(deal_id))
}

// Each slip that was due has gained its entry, and nothing else has.
spec fn are_slips_recorded(before: State, saved: SlipTable, today: Day) -> Bool {
  opaque

  every key: (Text, Day) {
    if before.is_slip_due(key.0, key.1, today) {
      before.slips.row(key) is none
        and slip_in(saved, key) is some(entry)
        and before.is_slip_entry(key.0, key.1, entry)
    } else {
      identical(saved.row(key), before.slips.row(key))
    }
  }
}

// Other people's deals share a deal's customer and contacts. So whether it's open or closed, it
// gets an entry when one of them is renamed, leaves or comes back.
spec fn is_any_buyer_change_recorded(before: State, after: State, deal_id: Str) -> Bool {
  deal = before.deal(deal_id) else return true
  not have_buyers_changed(before, after, deal.customer_id) or has_new_entry(before, after, deal_id)
}

pub spec fn has_new_entry(before: State, after: State, deal_id: Str) -> Bool {
  any id: Text {
    before.history.row((deal_id, id)) is none and after.entry(deal_id, id) is not none
  }
}

spec fn have_buyers_changed(before: State, after: State, customer_id: Str) -> Bool {
  is_renamed = before.customers.row(customer_id) is some(customer)
    and after.customers.row(customer_id)?.name != customer.name
  is_renamed or any id: Text {
    before.contacts.row((customer_id, id)) is some(was)
      and after.contacts.row((customer_id, id)) is some(now)
      and (was.name != now.name or (was.left_on is none) != (now.left_on is none))
  }
}

spec fn is_untouched(before: State, after: State, deal_id: Str) -> Bool {
  deal = before.deal(deal_id) else return false
  identical(before.playbook, after.playbook)
    and after.deal(deal_id)?.customer_id == deal.customer_id
    and (every id: Text {
      identical(before.confirmations.row((deal_id, id)), after.confirmations.row((deal_id, id)))
    })
    and every id: Text {
      identical(
        before.contacts.row((deal.customer_id, id)),
        after.contacts.row((deal.customer_id, id)),
      )
    }
}

// On any one day, nothing moves a deal but the playbook, its own confirmations and its own
// customer's contacts.
pub proof fn untouched_deals_stay(before: State, after: State, today: Day) {
  claim every id: Text {
    if is_untouched(before, after, id) {
      before.level(id, :current, today) == after.level(id, :current, today)
    }
  }
}

// For the end of a mutation that edits none of those.
pub proof fn no_deal_moves(before: State, after: State, today: Day) {
  require identical(before.playbook, after.playbook)
  require identical(before.contacts, after.contacts)
  require identical(before.confirmations, after.confirmations)
  require every id: Text { after.deal(id)?.customer_id == before.deal(id)?.customer_id }
  claim every id: Text { is_any_move_recorded(before, after, id, today) }
}
