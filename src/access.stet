// Who may do what. Queries and mutations get their rows from these functions, and don't test the
// user themselves. Everyone who has an account may read the whole plan.
import calls
import server/backend { User }
import server/store
import ../share/months { Month }
import ../share/spans { Span }
import ./roles { Role }
import ./state { Edition, Event, Offer, Pledge, Proposal, State, Version }

pub type Action = change_editions | propose | list_versions | pledge | offer | manage_people

// Returns why someone with this role may not do that, or none if they may. The page is sent the
// same answers, so it offers only what the server would allow.
table refusal(role: Role, action: Action) -> Str? {
  :lead                | :change_editions => none
  _                    | :change_editions => "Only a release lead can change an edition."
  :lead                | :propose         => none
  _                    | :propose         => "Only a release lead can make, move or drop a proposal."
  :maintainer or :lead | :list_versions   => none
  _                    | :list_versions   => "An observer can't change the package versions."
  :maintainer          | :pledge          => none
  _                    | :pledge          => "Only a maintainer can make or withdraw a pledge."
  :maintainer          | :offer           => none
  _                    | :offer           => "Only a maintainer can make or withdraw an offer."
  :lead                | :manage_people   => none
  _                    | :manage_people   => "Only a release lead can manage people."
}

pub fn allowed(user: User) -> List<Action> {
  Action.all.filter(action => refusal(roles.with_rank(user.role), action) is none)
}

pub fn permit(user: User, action: Action) {
  if refusal(roles.with_rank(user.role), action) is some(reason) { fail calls.forbidden(reason) }
}

pub fn editions(db: State, _reader: User) -> List<(Text, Edition)> { db.editions.all().to_list() }
pub fn versions(db: State, _reader: User) -> List<(Text, Version)> { db.versions.all().to_list() }

pub fn edition(db: State, _reader: User, id: Str) -> Edition {
  db.editions.get(id) else fail calls.not_found("That edition has been removed.")
}

pub fn version(db: State, _reader: User, id: Str) -> Version {
  db.versions.get(id) else fail calls.not_found("That package version has been removed.")
}

pub fn pledges(db: State, _reader: User, version_id: Str) -> List<(Text, Pledge)> {
  db.pledges.all_with_key(it => it.version, version_id).to_list()
}

pub fn own_pledge(db: State, user: User, id: Str) -> Pledge {
  permit(user, :pledge)
  pledge = db.pledges.get(id) else fail calls.not_found("That pledge has been withdrawn.")
  if pledge.maintainer_id != user.id { fail calls.forbidden("That isn't your pledge.") }
  pledge
}

pub fn proposals(db: State, _reader: User) -> List<(Text, Proposal)> {
  db.proposals.all().to_list()
}

pub fn proposal(db: State, _reader: User, edition_id: Str) -> Proposal {
  db.proposals.get(edition_id) else fail calls.not_found("That proposal has ended.")
}

pub fn offers(db: State, _reader: User, version_id: Str) -> List<(Text, Offer)> {
  db.offers.all_with_key(it => it.version, version_id).to_list()
}

pub fn own_offer(db: State, user: User, id: Str) -> Offer {
  permit(user, :offer)
  offer = db.offers.get(id)
    else fail calls.not_found("That offer has been withdrawn, or its proposal has ended.")
  if offer.maintainer_id != user.id { fail calls.forbidden("That isn't your offer.") }
  offer
}

pub fn departure(db: State, _reader: User, user_id: Str) -> Month? { db.departures.get(user_id) }
pub fn absences(db: State, _reader: User, user_id: Str) -> List<Span> { db.absences_of(user_id) }

pub fn history(db: State, _reader: User) -> read store.Table<Text, Event> {
  from db

  db.history
}
