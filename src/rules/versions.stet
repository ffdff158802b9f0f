// The store's rules on editions, and on the package versions in them.
part of state

fn check_editions_and_versions(before: State, after: State, edit tx: saved_state.Tx) {
  State { editions, versions, pledges, offers, .. } = after
  is_lead = tx.role == Role.lead.rank()
  is_maintainer = tx.role == Role.maintainer.rank()

  editions_are_same = editions.all_changes(before.editions, (_, _, _) => false)
  kept_who_changes_editions =
    tx.keeps_rule("only a release lead can change an edition", is_lead or editions_are_same)
  proved require kept_who_changes_editions

  versions_are_same = versions.all_changes(before.versions, (_, _, _) => false)
  kept_who_changes_versions = tx.keeps_rule(
    "only a maintainer or a release lead can change a package version",
    is_maintainer or is_lead or versions_are_same,
  )
  proved require kept_who_changes_versions

  // By hand, a version can be removed whichever editions have it.
  no_edition_is_removed = editions.all_changes(before.editions, (_, _, now) => now is not none)
  only_leftovers_go = versions.all_changes(before.versions, (_, old_version, new_version) => {
    (some(was), none) = (old_version, new_version) else return true
    not was.edition_ids.is_empty() and was.edition_ids.all(id => not editions.has(id))
  })

  kept_only_leftovers_go = tx.keeps_rule(
    "removing an edition removes no version that's in another edition, or in none",
    no_edition_is_removed or only_leftovers_go,
  )
  proved require kept_only_leftovers_go

  // A pledge or an offer has only its version's id, so a new title would move it just as well.
  titles_are_fixed = versions.all_changes(before.versions, (id, old_version, new_version) => {
    (some(was), some(now)) = (old_version, new_version) else return true
    now.title_key() == was.title_key()
      or (pledges.count_by(it => it.version, id) == 0
        and offers.count_by(it => it.version, id) == 0)
  })

  kept_titles_are_fixed =
    tx.keeps_rule("a version that has a pledge or an offer keeps its name", titles_are_fixed)
  proved require kept_titles_are_fixed
}
