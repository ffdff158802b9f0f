// The months that a proposal would add to each version, and the form that offers some of them.
import fields
import extra/data_table { DataTable }
import widgets/toasts
import ../../share/months { Month }
import ../../share/plan { Picked, Plan, Proposal, Version }
import ../../share/preview
import ../../share/proposing
import ../../share/spans
import ../../src/offers
import ./figures { offer_count, version_count }
import ./forms { Field, MonthField }

// A number of months, and which they are.
data Share { count: Int, months: Text }

data AdditionRow {
  id: Text,
  title: Text,
  added: Share,
  pledged: Share,
  offered: Share,
  open: Share,
}

pub AdditionRow is fields.Fields

fn row_for(version: Version, proposal: Proposal, this_month: Month) -> AdditionRow? {
  added = try preview.months_added(version, proposal.edition_id, proposal.until, this_month)
  found = proposing.addition(version, proposal, this_month)
  by_whom = proposing.offers_that_count(version, proposal).filter_map(offer => {
    own = found.offered.filter_map(span => span.overlap(offer.span))
    if own.is_empty() { none } else { some("{offer.maintainer}: {spans.label(own)}") }
  })

  AdditionRow {
    id: version.id,
    title: version.title(),
    added: Share { count: added.length(), months: added.label() },
    pledged: Share { count: spans.total_length(found.pledged), months: spans.label(found.pledged) },
    offered: Share { count: spans.total_length(found.offered), months: by_whom.join("\n") },
    open: Share { count: spans.total_length(found.open), months: spans.label(found.open) },
  }
}

pub view AdditionsTable(proposal: Proposal, current: Plan, may_offer: Bool) {
  live columns = [
    data_table.column("title", "Package version"),
    data_table.column("added.count", "Would add", also_shows: ["added.months"]),
    data_table.column("pledged.count", "Already pledged", also_shows: ["pledged.months"]),
    data_table.column("offered.count", "Offered", also_shows: ["offered.months"]),
    data_table.column("open.count", "Open", also_shows: ["open.months"]),
  ]
  live rows = current.versions.filter_map(version => row_for(version, proposal, current.this_month))
  live table = data_table.table(@rows, row => row.id, @columns, selectable: may_offer)

  <DataTable
    table={@table}
    label="Months that it would add"
    empty="It adds no month of any version."
    class="additions"
  >
    view cell(row, field) {
      match field {
        "added.count" => <ShareCell share={row.added}/>
        "pledged.count" => <ShareCell share={row.pledged}/>
        "offered.count" => <ShareCell share={row.offered}/>
        "open.count" => <ShareCell share={row.open}/>
        else => <a href="/packages/{row.id}">{row.title}</a>
      }
    }
  </DataTable>
  if may_offer and not @rows.is_empty() {
    <OfferForm
      edition_id={proposal.edition_id}
      ticked={@table.rows_when_selected()}
      on.save={@table.clear_selection()}
    />
  }
}

// `ticked` has each row as it was when it was ticked, so the server is sent the title that was
// read.
view OfferForm(edition_id: Str, ticked: [AdditionRow], on.save) {
  <form
    class="card short-form"
    aria-label="Make an offer"
    on.submit={
      made = await Server.offers.make(
        edition_id,
        ticked.map(row => Picked { id: row.id, title: row.title }),
        form,
      )
      form.reset()
      toasts.show("You've made {offer_count(made.size)}. Thank you.", kind: :success)
      await on.save()
    }
  >
    <p class="ticked" role="status">{describe_ticked(ticked)}</p>
    <div class="field-pair">
      <MonthField label="From" name="first"/>
      <MonthField label="Through" name="last"/>
    </div>
    <Field label="Your note" name="note" placeholder="Optional" autocomplete="off"/>
    <p class="muted">
      "These months become your pledge if a release lead extends the edition to reach them. You can withdraw until then."
    </p>
    <button class="primary">"Offer these months"</button>
  </form>
}

// A version stays ticked on another page of the table, so the form says which they are.
fn describe_ticked(ticked: [AdditionRow]) -> Text {
  if ticked.is_empty() {
    return "Tick one or more versions, and offer the same months for each."
  }

  if ticked.size > 5 { return "You're offering {version_count(ticked.size)}." }
  "You're offering {ticked.map(row => row.title).join(", ")}."
}

view ShareCell(share: Share) {
  <div class="share">
    <b>"{share.count}"</b>
    for i, line in share.months.lines() key i { <small class="muted">{line}</small> }
  </div>
}
