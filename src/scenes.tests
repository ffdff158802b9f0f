// The helpers that several files' scenes share. A scene runs inside `play`, from main.tests.
//
// `Server.FILE.NAME(…)` makes the call that the page would. A client's `send` sends it and returns
// the result, or fails as it would on the page. `post_call` returns the whole reply.
import calls { Edit, ExportCall, Seen }
import test_tabs { BrowserTab, css }
import time
import server/scenarios {
  Checkpoint, TestClient, anonymous, as_user, becomes_true, checkpoint, last_as_reply, move_clock,
}
import ../share/coverage
import ../share/months { Month, month }
import ../share/names { UserName }
import ../share/plan { Note, Picked, VersionDetails }
import ../share/preview { Preview }
import ./account
import ./editions
import ./history
import ./offers
import ./people
import ./plans
import ./pledges
import ./proposals
import ./reset
import ./roles { Role }
import ./versions

// ## People

// The settings in `play` add a release lead, who is `signed_in("lead")`.
pub fn signed_in(name: Str) -> TestClient {
  signing_in = Server.account.sign_in("{name}@example.com", "a-password")
  as_user(name).with_login(anonymous().post_call(signing_in))
}

// Returns someone whom the lead has invited, and their account's id.
pub fn invited(name: Str, role: Role = :maintainer) -> (TestClient, Text) {
  lead = signed_in("lead")
  expect accepts(send_invitation(lead, name, role))
  (signed_in(name), id_of(lead, name))
}

// Returns a maintainer whom the lead has invited.
pub fn joined(name: Str) -> TestClient { invited(name).0 }

// Returns the code in the link that's mailed.
pub fn send_invitation(sender: TestClient, name: Str, role: Role) -> Text {
  since = checkpoint()
  sender.send(Server.people.invite(name, "{name.lower_ascii()}@example.com", role))
  mailed_code(name, since)
}

// Returns the code at the end of the link in the newest mail to them.
pub fn mailed_code(name: Str, since: Checkpoint) -> Text {
  to_them: Text = "MAIL {name.lower_ascii()}@example.com"
  expect becomes_true(20s, () => not since.outgoing_calls(to_them).is_empty())
  line = copy last_as_reply(since.outgoing_calls(to_them)).body.lines()[0]
  Text(line.cut('#').1 else panic("the mail has no link"))
}

// Follows the link that has this code, and returns whether it still worked.
pub fn accepts(code: Str) -> Bool {
  reply = anonymous().post_call(Server.reset.set_password(code, "a-password"))
  expect reply.status() == 200 or reply.contains("This link has been used or has expired.")
  reply.status() == 200
}

pub fn id_of(staff: TestClient, name: Str) -> Text {
  everyone = staff.send(Server.people.list())
  copy (everyone.first_where(it => it.email.equals_no_case_ascii("{name}@example.com"))
    else panic("not listed")).id
}

// Moves to the middle of that month. Sessions end meanwhile, so this signs the lead in again.
pub fn lead_in(year_and_month: Str) -> TestClient {
  middle = time.parse("{year_and_month}-15T12:00:00Z") else never
  move_clock(middle - (Moment.checked_from_ms(checkpoint().at) else never))
  signed_in("lead")
}

// ## Plans to begin with

// The people, editions and versions in the plan that most scenes begin with. It's March 2027.
pub type Group {
  pub lead: TestClient,
  pub ann: TestClient,
  pub ann_id: Text,
  pub basalt: Text,
  pub chert: Text,
  pub openssl: Picked,
  pub python: Picked,
  pub nginx: Picked,
}

// Basalt is promised through June 2028, and Chert through December 2028.
// - openssl is in both, and is carried alone from October 2027, which is 15 months.
// - python is in Basalt. It has been carried alone since November 2026, and has 16 months left.
// - nginx is in Basalt, which its upstream outlasts by 9 months.
pub fn set_up() -> Group {
  (lead, (ann, ann_id)) = (signed_in("lead"), invited("Ann"))
  basalt = lead.send(Server.editions.add("Basalt", month("2028-06")))
  chert = lead.send(Server.editions.add("Chert", month("2028-12")))
  python = list_version(ann, "python 3.10", "2026-10", [basalt])
  openssl = list_version(ann, "openssl 3.0", "2027-09", [basalt, chert])
  nginx = list_version(ann, "nginx 1.26", "2029-03", [basalt])
  Group { lead, ann, ann_id, basalt, chert, openssl, python, nginx }
}

// Returns the version under the name that it was listed with, which a pledge or an offer takes.
pub fn list_version(
  sender: TestClient,
  title: Str,
  upstream_until: Str,
  edition_ids: List<Text>,
) -> Picked {
  details = details_of(title, upstream_until, edition_ids)
  Picked { id: sender.send(Server.versions.add(details)), title }
}

// The version as it's saved now.
pub fn Group.version(self, picked: Picked) -> plan.Version {
  @lead.send(Server.plans.version(picked.id)).version
}

pub fn Group.editing(
  self,
  picked: Picked,
  change: fn(edit VersionDetails),
) -> ExportCall<VersionDetails> {
  editing(@lead, picked.id, change)
}

// Basalt is proposed through June 2029. Ann offers python for July 2028 to March 2029, and Bo
// offers python and openssl for January to March 2029. This also returns Bo, and the id of Ann's
// offer.
pub fn with_offers() -> (Group, TestClient, Text) {
  (group, bo) = (set_up(), joined("Bo"))
  group.lead.send(propose(group.basalt, "2029-06"))
  anns = group.ann.send(offer(group.basalt, [group.python], "2028-07", "2029-03", "On weekdays"))
  _ = bo.send(offer(group.basalt, [group.python, group.openssl], "2029-01", "2029-03"))
  (group, bo, anns[0])
}

// What `all_offers` gives for that plan.
pub const three_offers: List<Text> = [
  "Bo: openssl, Jan 2029 – Mar 2029",
  "Ann: python, Jul 2028 – Mar 2029",
  "Bo: python, Jan 2029 – Mar 2029",
]

// ## Calls to send

pub fn renaming(was: UserName, name: UserName) -> ExportCall<UserName> {
  Server.account.rename(Edit.of(was, name))
}

// The title is a package and a number, such as "openssl 3.0".
pub fn details_of(title: Str, upstream_until: Str, edition_ids: List<Text>) -> VersionDetails {
  (package, number) = title.cut(' ')
  VersionDetails {
    package,
    number: number else never,
    upstream_until: month(upstream_until),
    edition_ids,
  }
}

// The call that a version's form would make, if it were opened now and given this change.
pub fn editing(
  reader: TestClient,
  id: Str,
  change: fn(edit VersionDetails),
) -> ExportCall<VersionDetails> {
  seen = reader.send(Server.plans.version(id)).version.details()
  var typed = copy seen
  change(edit typed)
  Server.versions.update(id, Edit.of(seen, typed))
}

// The call that a lead's page would make, from the plan as it is now.
pub fn new_promise(lead: TestClient, edition_id: Str, until: Str) -> ExportCall<()> {
  current = lead.send(Server.plans.current())
  edition = current.edition(edition_id) else never
  Server.editions.change_promise(Seen.of(Preview(current, edition, month(until))))
}

// The call that a lead's page would make, from the plan as it is now.
pub fn removing(lead: TestClient, edition_id: Str) -> ExportCall<()> {
  current = lead.send(Server.plans.current())
  Server.editions.remove(
    Seen.of(current.edition(edition_id) else never),
    current.offer_count(edition_id),
    current.leftover_ids(edition_id),
  )
}

pub fn pledge(picked: Picked, first: Str, last: Str) -> ExportCall<Text> {
  Server.pledges.make(picked, month(first), month(last), "")
}

pub fn propose(edition_id: Str, until: Str) -> ExportCall<()> {
  Server.proposals.make(edition_id, month(until))
}

pub fn moving(edition_id: Str, from: Str, to: Str) -> ExportCall<Month> {
  Server.proposals.move(edition_id, Edit.of(month(from), month(to)))
}

// The call that a lead's page would make, from the plan as it is now.
pub fn dropping(lead: TestClient, edition_id: Str) -> ExportCall<()> {
  current = lead.send(Server.plans.current())
  seen = current.proposal_for(edition_id) else never
  Server.proposals.drop(Seen.of(seen), current.offer_count(edition_id))
}

pub fn offer(
  edition_id: Str,
  ticked: List<Picked>,
  first: Str,
  last: Str,
  note: Note = "",
) -> ExportCall<List<Text>> {
  Server.offers.make(edition_id, ticked, month(first), month(last), note)
}

// ## Reading what is saved

// The months to carry alone, those that are pledged, and those in gaps.
pub fn figures(reader: TestClient) -> (Int, Int, Int) {
  current = reader.send(Server.plans.current())
  load = coverage.total_load(current.versions, current.this_month)
  (load.alone, load.pledged(), load.unpledged)
}

pub fn all_pledges(reader: TestClient) -> List<Text> {
  reader.send(Server.plans.current()).versions.flat_map(
    version => version.pledges.map(it => "{it.maintainer}: {version.package}, {it.span.label()}")
  )
}

pub fn all_offers(reader: TestClient) -> List<Text> {
  reader.send(Server.plans.current()).versions.flat_map(
    version => version.offers.map(it => "{it.maintainer}: {version.package}, {it.span.label()}")
  )
}

// Each proposal's last month.
pub fn proposed(reader: TestClient) -> List<Text> {
  reader.send(Server.plans.current()).proposals.map(it => it.until.label())
}

// The history's first page, newest first.
pub fn deeds(reader: TestClient) -> List<Text> {
  reader.send(Server.history.list(none)).entries.map(it => "{it.author} {it.deed}")
}

// ## On the page

pub fn sign_in_by_form(tab: BrowserTab, name: Str, password: Str) {
  tab.type("Email", "{name}@example.com")
  tab.type("Password", password)
  tab.click("Sign in")
}

// Each row of the table that's inside `within`, with " | " between its cells.
pub fn rows_of(tab: BrowserTab, within: Str = "main") -> List<Text> {
  rows = "{within} tbody tr"
  List.filled_by(
    tab.count(css(rows)),
    i => tab.texts(css("{rows}:nth-child({i + 1}) td")).join(" | "),
  )
}

pub fn has_label(tab: BrowserTab, label: Str) -> Bool {
  tab.count(css("[aria-label='{label}']")) == 1
}

// Returns where a bar is drawn, as in "left:25%;width:50%".
pub fn place_of(tab: BrowserTab, label: Str) -> Text {
  style = tab.attribute(css("[aria-label='{label}']"), "style") else ""
  style.replace(" ", "").split(';').list().filter(part => not part.is_empty()).join(";")
}

// For each version, the months that would be added, and those that are pledged, offered and open.
pub fn additions(tab: BrowserTab) -> List<Text> {
  (titles, counts) = (tab.texts(css(".additions td a")), tab.texts(css(".share b")))
  List.filled_by(titles.size, i => "{titles[i]}: {counts[i * 4..i * 4 + 4].join(" ")}")
}
