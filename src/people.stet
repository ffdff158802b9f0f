// What release leads do to other people's accounts, including each other's. Nobody can change their
// own, so a lead is always left.
//
// Nothing here sets a password or an address, since whoever can do that can sign in as anyone, and
// read what's private to them. People choose their own passwords, by a link that's mailed to them.
import server/backend { After, Staff, Tx }
import server/members
import server/password_reset
import ../share/months { Month }
import ../share/names { UserName }
import ../share/spans
import ./account
import ./account_mail
import ./history
import ./roles { Role }
import ./specs/saved_rows
import ./state { database, Absences, State }

// If the role went to whoever joined first, a stranger could take over a new server. If no lead
// can sign in, a new ADMIN_EMAIL adds another, who can then disable the old ones.
pub fn add_first_lead() {
  members.add_admin_from_env_with(
    "ADMIN_EMAIL",
    "ADMIN_PASSWORD",
    database,
    Role.lead.rank(),
    (draft, lead) => {
      account.set_name(edit draft.state, lead.id, free_lead_name(draft.state))
    },
  )
}

fn free_lead_name(db: State) -> UserName {
  claim not account.is_taken(db, result)

  var name: UserName = "Release lead", number = 1
  while account.is_taken(db, name) {
    number += 1
    name = "Release lead {number}"
  }

  name
}

pub data Person {
  key id: Text,
  name: Text,
  email: Text,
  role: Role,
  is_invited: Bool,
  is_disabled: Bool,
  may_change: Bool,
}

export query list(staff: Staff) -> List<Person> {
  database.members().list().items.map(member => Person {
    id: member.id,
    name: account.name_of(database.state(), member.id),
    email: member.name,
    role: roles.with_rank(member.role),
    is_invited: member.invited,
    is_disabled: member.disabled,
    may_change: member.id != staff.id,
  })
}

// Adds a member, and mails them a link. Until they've used it, inviting them again sends a new one.
// Checking the mail settings needs a port, which a transaction can't use. So this returns `After`,
// and Invitation's `save` is the transaction.
export mutation invite(_: Staff, name: UserName, email: Text, role: Role) -> After<Invitation, ()> {
  account_mail.check_can_send()
  After(Invitation { name, email, role })
}

data Invitation { name: UserName, email: Text, role: Role }

Invitation is backend.Change {
  fn save(self, staff: Staff, edit db: State, edit tx: Tx) {
    member = password_reset.invite(edit tx, @email, members.as_staff(staff), database)
    members.set_role(edit tx, member.id, @role.rank(), members.as_staff(staff), database)
    account.set_name(edit db, member.id, @name)
    db.inviters.put(member.id, staff.id)
    update_departure(edit db, edit tx, member.id)
  }
}

// Removes someone who hasn't accepted, which ends their link and frees their address.
export mutation withdraw(staff: Staff, edit db: State, edit tx: Tx, id: Text) {
  withdraw_invitation(staff, edit db, edit tx, id)
}

fn withdraw_invitation(staff: Staff, edit db: State, edit tx: Tx, id: Str) {
  members.withdraw_invitation(edit tx, id, members.as_staff(staff), database)
  if db.pledges.count_by(it => it.maintainer, id) > 0 { panic("they pledged without signing in") }
  db.names.remove(id)
  db.departures.remove(id)
  db.inviters.remove(id)
}

export mutation set_role(staff: Staff, edit db: State, edit tx: Tx, id: Text, role: Role) {
  members.set_role(edit tx, id, role.rank(), members.as_staff(staff), database)
  update_departure(edit db, edit tx, id)
  withdraw_if_former_lead(staff, edit db, edit tx, id)
}

// For someone who has left. They're signed out and can't sign in, and their rows stay.
export mutation set_disabled(
  staff: Staff,
  edit db: State,
  edit tx: Tx,
  id: Text,
  is_disabled: Bool,
) {
  if is_disabled {
    members.disable(edit tx, id, members.as_staff(staff), database)
  } else {
    members.enable(edit tx, id, members.as_staff(staff), database)
  }

  update_departure(edit db, edit tx, id)
  withdraw_if_former_lead(staff, edit db, edit tx, id)
}

// A lead who has been removed could otherwise get back in, by inviting an address of their own
// first.
fn withdraw_if_former_lead(staff: Staff, edit db: State, edit tx: Tx, id: Str) {
  claim identical(db, State {
    ..old db,
    names: db.names,
    departures: db.departures,
    inviters: db.inviters,
    history: db.history,
  })

  claim history.is_kept(old db, db)
  claim only_forgets_newcomers(old db, db)

  member = tx.members.get(id) else panic("this account has just been changed")
  if member.role == Role.lead.rank() and not member.disabled { return }

  invitees = tx.members.list().items.filter(it => it.invited and db.inviters.get(it.id) == id)
  if invitees.is_empty() { return }
  for invitee in invitees {
    invariant only_forgets_newcomers(old db, db)

    withdraw_invitation(staff, edit db, edit tx, invitee.id)
  }

  withdrawn = invitees.size.with_noun("invitation was", "invitations were")
  deed = "ended {account.name_of(db, id)}'s time as a release lead, so {withdrawn} withdrawn"
  history.record(edit db, edit tx, deed)
}

// Whether each person's rows are as they were, or else are gone and they had no pledge.
spec fn only_forgets_newcomers(before: State, after: State) -> Bool {
  every id: Text {
    (after.names.row(id) == before.names.row(id)
        and after.departures.row(id) == before.departures.row(id))
      or (after.names.row(id) is none
        and after.departures.row(id) is none
        and before.pledges.count_by(it => it.maintainer, id) == 0)
  }
}

// Nobody may withdraw the pledges of a maintainer who has left, but they mustn't hide a gap either.
// So they lapse from the month that's saved here, and the months that they miss stay on record.
fn update_departure(edit db: State, edit tx: Tx, id: Str) {
  claim db.departures.differs_only_at((old db).departures, id)
  claim (old tx).members.get(id) is some(found)
    and (db.departures.row(id) is none)
      == (found.role == Role.maintainer.rank() and not found.disabled)

  // The harm to rule out is that leaving or coming back changes who covered a month that has
  // passed.
  claim every month: Month {
    if month < months.at(old tx.now) and db.pledges.count_by(it => it.maintainer, id) > 0 {
      saved_rows.is_away(db, id, month) == saved_rows.is_away(old db, id, month)
    }
  }

  member = tx.members.get(id) else panic("this account has just been changed")
  has_left = member.role != Role.maintainer.rank() or member.disabled
  (left_in, this_month) = (db.departures.get(id), months.at(tx.now))
  if has_left == (left_in is not none) { return }
  if has_left { db.departures.insert(id, this_month) } else { db.departures.remove(id) }

  has_pledges = db.pledges.count_by(it => it.maintainer, id) > 0
  has_offers = db.offers.count_by(it => it.maintainer, id) > 0
  if has_pledges
      and left_in is some(first)
      and spans.between(first, this_month)?.before(this_month) is some(missed) {
    db.absences.put(id, Absences { spans: db.absences_of(id) + [missed] })
  }

  made = match (has_pledges, has_offers) {
    (true, true) => "pledges and offers"
    (true, false) => "pledges"
    (false, true) => "offers"
    (false, false) => return
  }

  name = account.name_of(db, id)
  deed = if has_left {
    "ended {name}'s time as a maintainer, so their {made} have lapsed"
  } else {
    "made {name} a maintainer again, so their {made} count"
  }

  history.record(edit db, edit tx, deed)
}
