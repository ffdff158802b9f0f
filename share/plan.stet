// The plan, as the server sends it to the page. coverage.stet works out what follows from it.
import ./coverage { is_alone }
import ./months { Month }
import ./names { EditionName, PackageName, VersionNumber }
import ./spans { Span }

pub type Note = Text where it.char_count() <= 300, "Keep the note to 300 characters."

pub data Edition { key id: Text, name: EditionName, promised_until: Month }

// `lapses` is the month in which its maker stopped being a maintainer, if they have. `absences` are
// the months that passed while they were away before.
pub data Pledge {
  key id: Text,
  maintainer_id: Text,
  maintainer: Text,
  span: Span,
  note: Note = "",
  lapses: Month? = none,
  absences: List<Span> = [],
}

// A pledge that's given in advance, for the proposal to extend an edition. It `counts` while its
// maker is a working maintainer.
pub data Offer {
  key id: Text,
  edition_id: Text,
  maintainer_id: Text,
  maintainer: Text,
  span: Span,
  note: Note = "",
  counts: Bool = true,
}

// `upstream_until` is the last month in which upstream still issues fixes.
pub data Version {
  key id: Text,
  package: PackageName,
  number: VersionNumber,
  upstream_until: Month,
  note: Note = "",
  editions: List<Edition>,
  pledges: List<Pledge> = [],
  offers: List<Offer> = [],
}

pub fn Version.title(self) -> Text { names.title(@package, @number) }

// A version that a maintainer has picked to pledge or offer, with the title that they read.
pub data Picked { id: Text, title: Text }

pub fn Version.picked(self) -> Picked { Picked { id: @id, title: @title() } }

pub fn Version.edition_names(self) -> Text {
  if @editions.is_empty() { "none" } else { @editions.map(edition => edition.name).join(", ") }
}

pub fn Version.is_in(self, edition_id: Str) -> Bool {
  // Code and claims both pick an edition's versions by this.
  claim result == any edition in @editions { edition.id == edition_id }

  @editions.any(edition => edition.id == edition_id)
}

pub fn Version.is_only_in(self, edition_id: Str) -> Bool {
  @is_in(edition_id) and @editions.all(edition => edition.id == edition_id)
}

// Whether removing the edition would remove this version. A pledge keeps it listed, and so does an
// offer, unless that would end with the edition's proposal.
pub fn Version.goes_with(self, edition_id: Str) -> Bool {
  @is_only_in(edition_id)
    and @pledges.is_empty()
    and @offers.all(offer => offer.edition_id == edition_id)
}

// What a maintainer enters for a version.
pub data VersionDetails {
  package: PackageName,
  number: VersionNumber,
  upstream_until: Month,
  note: Note = "",
  edition_ids: List<Text> = [],
}

pub fn Version.details(self) -> VersionDetails {
  VersionDetails {
    package: @package,
    number: @number,
    upstream_until: @upstream_until,
    note: @note,
    edition_ids: @editions.map(edition => edition.id).sorted(),
  }
}

// A later last month that a lead has in mind for an edition. It promises nothing.
pub data Proposal { key edition_id: Text, until: Month }

// The editions are in the order that they end, and the versions in the order of their titles.
pub data Plan {
  this_month: Month,
  editions: List<Edition>,
  versions: List<Version>,
  proposals: List<Proposal> = [],
}

pub fn Plan.proposal_for(self, edition_id: Str) -> Proposal? {
  @proposals.first_where(proposal => proposal.edition_id == edition_id)
}

// How many offers the edition's proposal has, whether or not they count.
pub fn Plan.offer_count(self, edition_id: Str) -> Int {
  @versions.sum(version => version.offers.count(offer => offer.edition_id == edition_id))
}

// The versions that would go if the edition were removed.
pub fn Plan.leftover_ids(self, edition_id: Str) -> List<Text> {
  @versions.filter(version => version.goes_with(edition_id)).map(version => copy version.id)
}

pub fn Plan.edition(self, id: Str) -> Edition? {
  @editions.first_where(edition => edition.id == id)
}

// A version has its own copies of its editions. This says that any copy of this one ends with it.
pub spec fn Version.agrees_with(self, edition: Edition) -> Bool {
  every other in @editions {
    if other.id == edition.id { other.promised_until == edition.promised_until }
  }
}

pub spec fn Plan.agrees_with(self, edition: Edition) -> Bool {
  every version in @versions { version.agrees_with(edition) }
}

// The part of the plan that one edition needs, which is its versions through its own last month.
pub fn Plan.for_edition(self, edition: Edition) -> Plan {
  claim result.this_month == @this_month and result.editions == [edition]
  claim identical(
    result.versions,
    @versions
      .filter(version => version.is_in(edition.id))
      .map(version => version.needed_through(edition.promised_until)),
  )

  versions = @versions_in(edition.id).map(version => version.needed_through(edition.promised_until))
  Plan { this_month: @this_month, editions: [edition], versions }
}

pub fn Version.needed_through(self, last: Month) -> Version {
  claim identical(result, Version { ..self, editions: result.editions })
  claim every month: Month {
    is_alone(result, month) == (is_alone(self, month) and month <= last)
  }

  editions = @editions.map(it => Edition { ..it, promised_until: min(it.promised_until, last) })
  Version { ..self, editions }
}

pub fn Plan.versions_in(self, edition_id: Str) -> List<Version> {
  @versions.filter(version => version.is_in(edition_id))
}

// From this year through the last in which anything is promised.
pub fn Plan.years_ahead(self) -> Span {
  // A chart draws only these months, so it mustn't cut off any that are left to carry.
  claim result.first.year() == @this_month.year() and result.first.number_in_year() == 1
  claim result.has(@this_month)
    and every edition in @editions { edition.promised_until <= result.last }

  last_promised = @editions.map(edition => edition.promised_until).max() else @this_month
  Span { first: @this_month, last: max(@this_month, last_promised) }.whole_years()
}
