// What `State.rules` asks of the history when a deal's stage moves. All of this is for proofs.
part of state

// If the deal was open and is now at another stage, a new entry says from where to where.
pub spec fn is_any_move_recorded(before: State, after: State, deal_id: Str) -> Bool {
  if before.deal(deal_id)?.status != :open { return true }
  if before.stage(deal_id)?.id == after.stage(deal_id)?.id { return true }

  any id: Text {
    before.history.row((deal_id, id)) is none
      and after.entry(deal_id, id)?.move is some(move)
      and move.from == before.stage_name(deal_id)
      and move.to == after.stage_name(deal_id)
      and move.is_slip == (after.level(deal_id, :current) < before.level(deal_id, :current))
  }
}

spec fn is_untouched(before: State, after: State, deal_id: Str) -> Bool {
  deal = before.deal(deal_id) else return false
  identical(before.playbook, after.playbook)
    and after.deal(deal_id)?.customer_id == deal.customer_id
    and (every id: Text {
      identical(before.confirmations.row((deal_id, id)), after.confirmations.row((deal_id, id)))
    })
    and every id: Text {
      identical(
        before.contacts.row((deal.customer_id, id)),
        after.contacts.row((deal.customer_id, id)),
      )
    }
}

// Nothing moves a deal but the playbook, its own confirmations and its own customer's contacts.
proof fn untouched_deals_stay(before: State, after: State) {
  claim every id: Text {
    if is_untouched(before, after, id) { before.level(id, :current) == after.level(id, :current) }
  }
}

// For the end of a mutation that edits none of those.
pub proof fn no_deal_moves(before: State, after: State) {
  require identical(before.playbook, after.playbook)
  require identical(before.contacts, after.contacts)
  require identical(before.confirmations, after.confirmations)
  require every id: Text { after.deal(id)?.customer_id == before.deal(id)?.customer_id }
  claim every id: Text { is_any_move_recorded(before, after, id) }
}
