// The store's rules on pledges.
part of state

fn check_pledges(before: State, after: State, edit tx: saved_state.Tx) {
  State { pledges, .. } = after
  is_maintainer = tx.role == Role.maintainer.rank()

  // Nobody is both a lead and a maintainer, so no change touches both an edition and a pledge
  // that was already made.
  only_own_pledges = pledges.all_changes(before.pledges, (_, old_pledge, new_pledge) => {
    if (old_pledge, new_pledge) is (none, some(made)) and takes_up_offer(before, after, made) {
      return true
    }

    is_maintainer
      and (old_pledge is none or old_pledge?.maintainer_id == tx.user_id)
      and (new_pledge is none or new_pledge?.maintainer_id == tx.user_id)
  })

  kept_only_own_pledges = tx.keeps_rule(
    "only a maintainer can make or withdraw a pledge, and only their own, unless an extension takes up their offer",
    only_own_pledges,
  )
  proved require kept_only_own_pledges

  none_grows = pledges.all_changes(before.pledges, (_, old_pledge, new_pledge) => {
    (some(was), some(now)) = (old_pledge, new_pledge) else return true
    now.version_id == was.version_id
      and now.span.first >= was.span.first
      and now.span.last <= was.span.last
  })

  kept_none_grows = tx.keeps_rule("a pledge never gets longer, or moves", none_grows)
  proved require kept_none_grows

  past_months_stay = pledges.all_changes(before.pledges, (_, old_pledge, new_pledge) => {
    was = old_pledge else return true
    new_pledge?.span == was.span or is_past_of(was.span, new_pledge?.span, months.at(tx.now))
  })

  kept_past_months_stay =
    tx.keeps_rule("a withdrawal keeps exactly the months that have passed", past_months_stay)
  proved require kept_past_months_stay

  months_are_needed = pledges.all_changes(before.pledges, (_, old_pledge, new_pledge) => {
    (none, some(made)) = (old_pledge, new_pledge) else return true
    made.span.first >= months.at(tx.now) and after.carries_alone(made.version_id, made.span)
  })

  kept_months_are_needed =
    tx.keeps_rule("a new pledge is for months that are left to carry", months_are_needed)
  proved require kept_months_are_needed

  // A maintainer's workload adds up their pledges, so it would count such a month twice.
  none_repeats = pledges.all_changes(before.pledges, (id, old_pledge, new_pledge) => {
    (none, some(made)) = (old_pledge, new_pledge) else return true
    not after.repeats_a_pledge(made.maintainer_id, made.version_id, made.span, except: id)
  })

  // Taking up two offers that overlap would break this, so its proof rests on `invariants`.
  tx.guard_rule("nobody pledges a month of a version twice", none_repeats)
  if not tx.skips_proof {
    proved require if before.are_offers_apart() { none_repeats }
  }
}

// Whether a working maintainer offered all of this pledge, for an edition that has its version and
// that this change extends to reach it.
fn takes_up_offer(before: State, after: State, made: Pledge) -> Bool {
  claim result
    == (before.departures.row(made.maintainer_id) is none and any id: Text {
      before.offers.row(id) is some(offer)
        and offer.version_id == made.version_id
        and is_part_taken_up(before, after, offer, made)
    })

  not before.departures.has(made.maintainer_id)
    and before.offers
      .all_with_key(it => it.version, made.version_id)
      .to_list()
      .any(((_, offer)) => is_part_taken_up(before, after, offer, made))
}

fn is_part_taken_up(before: State, after: State, offer: Offer, made: Pledge) -> Bool {
  offer.maintainer_id == made.maintainer_id
    and offer.note == made.note
    and offer.span.first <= made.span.first
    and made.span.last <= offer.span.last
    and before.versions.get(offer.version_id) is some(version)
    and version.edition_ids.has(offer.edition_id)
    and before.editions.get(offer.edition_id) is some(was)
    and after.editions.get(offer.edition_id) is some(now)
    and was.promised_until < now.promised_until
    and made.span.last <= now.promised_until
}

// Whether `kept` is just the months of `whole` that have passed. Withdrawing uses `Span.before`, so
// this doesn't.
fn is_past_of(whole: Span, kept: Span?, this_month: Month) -> Bool {
  part = kept else return whole.first >= this_month
  part.first == whole.first and Int(part.last) == min(Int(whole.last), Int(this_month) - 1)
}

// This reads the saved rows, and not share/coverage.stet, so that it would catch a mistake there.
pub fn State.carries_alone(self, version_id: Str, span: Span) -> Bool {
  version = @versions.get(version_id) else return false
  span.first > version.upstream_until
    and version.edition_ids.any(
      id => @editions.get(id) is some(edition) and span.last <= edition.promised_until
    )
}

pub spec fn State.has_pledged(self, maintainer_id: Str, version_id: Str, span: Span) -> Bool {
  any id: Text {
    @pledges.row(id) is some(other)
      and other.version_id == version_id
      and other.maintainer_id == maintainer_id
      and other.span.first <= span.last
      and span.first <= other.span.last
  }
}

// Whether they've pledged any of these months of the version, not counting the pledge `except`.
fn State.repeats_a_pledge(
  self,
  maintainer_id: Str,
  version_id: Str,
  span: Span,
  except: Str? = none,
) -> Bool {
  claim result == any id: Text {
    except != id
      and @pledges.row(id) is some(other)
      and other.version_id == version_id
      and other.maintainer_id == maintainer_id
      and other.span.first <= span.last
      and span.first <= other.span.last
  }

  claim if except is none { result == @has_pledged(maintainer_id, version_id, span) }

  @pledges.all_with_key(it => it.version, version_id).to_list().any(((id, other)) => {
    except != id
      and other.maintainer_id == maintainer_id
      and other.span.first <= span.last
      and span.first <= other.span.last
  })
}
