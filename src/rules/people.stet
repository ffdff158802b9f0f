// The store's rules on lapses, absences and invitations, which follow people's accounts.
part of state

fn check_people(before: State, after: State, edit tx: saved_state.Tx) {
  State { pledges, departures, absences, offers, inviters, .. } = after
  is_lead = tx.role == Role.lead.rank()

  departures_are_same = departures.all_changes(before.departures, (_, _, _) => false)
  tx.guard_rule("only a release lead can say who has left", is_lead or departures_are_same)

  // A later month would hide gaps, and an earlier one would take away months that were covered.
  lapses_are_dated = departures.all_changes(before.departures, (_, old_month, new_month) => {
    new_month is none or (old_month is none and new_month == months.at(tx.now))
  })

  kept_lapses_are_dated =
    tx.keeps_rule("a lapse begins in the present month, and never moves", lapses_are_dated)
  proved require kept_lapses_are_dated

  absences_are_recorded = departures.all_changes(before.departures, (id, _, _) => {
    records_absence(before, after, id, months.at(tx.now))
  })
    and absences.all_changes(before.absences, (id, _, _) => {
      records_absence(before, after, id, months.at(tx.now))
    })

  kept_absences_are_recorded = tx.keeps_rule(
    "exactly the months that passed during a lapse stay on record",
    absences_are_recorded,
  )
  proved require kept_absences_are_recorded

  // A rule isn't shown the accounts as they were before. So this has to look at all of them, and
  // a proof would have nothing to start from.
  tx.guard_rule(
    "a pledge has lapsed exactly when its maker isn't a working maintainer",
    after.lapses_match(tx.members, pledges.size(), id => pledges.count_by(it => it.maintainer, id)),
  )

  tx.guard_rule(
    "an offer counts exactly when its maker is a working maintainer",
    after.lapses_match(tx.members, offers.size(), id => offers.count_by(it => it.maintainer, id)),
  )

  // This has to look at every account too.
  invitations_are_from_leads = tx.members.list().items.all(account => {
    if not account.invited { return true }
    sender_id = inviters.get(account.id) else return true
    tx.members.get(sender_id) is some(sender)
      and sender.role == Role.lead.rank()
      and not sender.disabled
  })

  tx.guard_rule(
    "an invitation that hasn't been accepted is a working lead's",
    invitations_are_from_leads,
  )
}

// Whether their absences are as they were, apart from the months of a lapse that has just ended.
fn records_absence(before: State, after: State, id: Str, this_month: Month) -> Bool {
  (was, now) = (before.absences_of(id), after.absences_of(id))

  // Nobody can pledge a month that has passed, so a lapse before their first pledge isn't kept.
  if after.pledges.count_by(it => it.maintainer, id) == 0 { return now == was }

  since = before.departures.get(id) else return now == was
  if after.departures.has(id) or since >= this_month { return now == was }

  added = now.last() else return false
  now[..now.size - 1] == was and added.first == since and Int(added.last) + 1 == Int(this_month)
}

// This takes a few lookups for each account, however many pledges or offers there are.
fn State.lapses_match(
  self,
  accounts: members.Members,
  total: Int,
  made_by: fn(Text) -> Int,
) -> Bool {
  var standing = 0
  for account in accounts.list().items {
    if account.role != Role.maintainer.rank() or account.disabled { continue }
    made = made_by(account.id)
    if made > 0 and @departures.has(account.id) { return false }
    standing += made
  }

  // All the others have to have lapsed, including any whose maker's account is gone.
  lapsed = @departures.all().keys().sum(id => made_by(id))
  standing + lapsed == total
}
