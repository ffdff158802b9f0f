// The store's rules on proposals.
part of state

fn check_proposals(before: State, after: State, edit tx: saved_state.Tx) {
  State { editions, proposals, .. } = after
  is_lead = tx.role == Role.lead.rank()

  proposals_are_same = proposals.all_changes(before.proposals, (_, _, _) => false)
  kept_who_changes_proposals = tx.keeps_rule(
    "only a release lead can make, move or end a proposal",
    is_lead or proposals_are_same,
  )
  proved require kept_who_changes_proposals

  proposals_extend = proposals.all_changes(before.proposals, (id, _, new_proposal) => {
    until = new_proposal?.until else return true
    until >= months.at(tx.now) and editions.get(id) is some(it) and until > it.promised_until
  })

  kept_proposals_extend = tx.keeps_rule(
    "a proposal is for a month that's later than the promise, and hasn't passed",
    proposals_extend,
  )
  proved require kept_proposals_extend

  new_promises_end_proposals = editions.all_changes(
    before.editions,
    (id, old_edition, new_edition) => {
      was = old_edition else return true
      new_edition?.promised_until == was.promised_until or not proposals.has(id)
    },
  )

  kept_new_promises_end_proposals =
    tx.keeps_rule("changing or removing a promise ends its proposal", new_promises_end_proposals)
  proved require kept_new_promises_end_proposals
}
