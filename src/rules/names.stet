// The store's rules on the names of people, editions and versions.
part of state

fn check_names(before: State, after: State, edit tx: saved_state.Tx) {
  State { names, editions, versions, .. } = after
  is_lead = tx.role == Role.lead.rank()

  only_own_name = names.all_changes(before.names, (member_id, _, _) => member_id == tx.user_id)
  tx.guard_rule("only a release lead can set someone else's name", only_own_name or is_lead)

  names_were_free = names.all_changes(before.names, (_, old_name, new_name) => {
    name = new_name else return true
    (old_name is some(was) and name_key(was) == name_key(name))
      or names.count_by(it => it.name, name_key(name)) == 1
  })

  kept_names_were_free = tx.keeps_rule("nobody takes a name that someone else has", names_were_free)
  proved require kept_names_were_free

  none_has_flaw = names.all_new_values(before.names, name => name, name => flaw(name) is none)
    and editions.all_new_values(before.editions, it => it.name, name => flaw(name) is none)
    and versions.all_new_values(
      before.versions,
      it => (it.package, it.number),
      ((package, number)) => flaw(package) is none and flaw(number) is none,
    )

  kept_none_has_flaw = tx.keeps_rule(
    "a new or changed name is visible, and has no character that disguises it",
    none_has_flaw,
  )
  proved require kept_none_has_flaw
}
