// The store's rules on offers.
part of state

fn check_offers(before: State, after: State, edit tx: saved_state.Tx) {
  State { proposals, offers, .. } = after
  is_maintainer = tx.role == Role.maintainer.rank()

  only_own_offers = offers.all_changes(before.offers, (_, old_offer, new_offer) => {
    match (old_offer, new_offer) {
      (none, some(made)) => is_maintainer and made.maintainer_id == tx.user_id
      (some(was), none) =>
        (is_maintainer and was.maintainer_id == tx.user_id) or not proposals.has(was.edition_id)
      else => false
    }
  })

  kept_only_own_offers = tx.keeps_rule(
    "an offer is made by its maintainer, and stays as it is until they withdraw it or its proposal ends",
    only_own_offers,
  )
  proved require kept_only_own_offers

  months_may_be_offered = offers.all_changes(before.offers, (id, _, new_offer) => {
    made = new_offer else return true
    made.span.first >= months.at(tx.now)
      and after.would_add(made)
      and not after.repeats_a_pledge(made.maintainer_id, made.version_id, made.span)
      and not after.repeats_another_offer(id, made)
  })

  kept_months_may_be_offered = tx.keeps_rule(
    "an offer is for months that its proposal adds, and that its maker hasn't pledged or offered",
    months_may_be_offered,
  )
  proved require kept_months_may_be_offered
}

// Whether the offer's proposal adds all its months. This reads the saved rows, and not share/, so
// that it would catch a mistake there.
fn State.would_add(self, offer: Offer) -> Bool {
  version = @versions.get(offer.version_id) else return false
  proposal = @proposals.get(offer.edition_id) else return false
  version.edition_ids.has(offer.edition_id)
    and @editions.has(offer.edition_id)
    and offer.span.first > version.upstream_until
    and offer.span.last <= proposal.until
    and not version.edition_ids.any(
      id => @editions.get(id) is some(edition) and offer.span.first <= edition.promised_until
    )
}

pub spec fn State.has_offered(self, id: Str, made: Offer) -> Bool {
  any other_id: Text {
    other_id != id
      and @offers.row(other_id) is some(other)
      and other.version_id == made.version_id
      and other.maintainer_id == made.maintainer_id
      and other.edition_id == made.edition_id
      and other.span.first <= made.span.last
      and made.span.first <= other.span.last
  }
}

fn State.repeats_another_offer(self, id: Str, made: Offer) -> Bool {
  claim result == @has_offered(id, made)

  @offers.all_with_key(it => it.version, made.version_id).to_list().any(((other_id, other)) => {
    other_id != id
      and other.maintainer_id == made.maintainer_id
      and other.edition_id == made.edition_id
      and other.span.first <= made.span.last
      and made.span.first <= other.span.last
  })
}

fn State.has_no_offer_twice(self) -> Bool {
  claim if result { @are_offers_apart() }

  saved = @offers.all().to_list()
  for done, (id, offer) in saved {
    invariant every (earlier_id, earlier) in saved[..done] { not @has_offered(earlier_id, earlier) }

    if @repeats_another_offer(id, offer) { return false }
  }

  true
}

// Whether nobody has offered a month of a version twice for one proposal.
pub spec fn State.are_offers_apart(self) -> Bool {
  every id: Text {
    if @offers.row(id) is some(offer) { not @has_offered(id, offer) }
  }
}

pub proof fn a_new_store_has_no_offer_twice() { claim State {}.are_offers_apart() }
