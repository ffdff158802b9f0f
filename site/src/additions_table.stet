// The months that a proposal would add to each version.
import fields
import extra/data_table { DataTable }
import ../../share/months { Month }
import ../../share/plan { Plan, Proposal, Version }
import ../../share/preview
import ../../share/proposing
import ../../share/spans

// A number of months, and which they are.
data Share { count: Int, months: Text }

data AdditionRow { id: Text, title: Text, added: Share, pledged: Share, offered: Share, open: Share }

pub AdditionRow is fields.Fields

fn row_for(version: Version, proposal: Proposal, this_month: Month) -> AdditionRow? {
  added = try preview.months_added(version, proposal.edition_id, proposal.until, this_month)
  found = proposing.addition(version, proposal, this_month)
  by_whom = proposing.offers_that_count(version, proposal).filter_map(offer => {
    own = found.offered.filter_map(span => span.overlap(offer.span))
    if own.is_empty() { none } else { some("{offer.maintainer}: {spans.label(own)}") }
  })

  AdditionRow {
    id: version.id,
    title: version.title(),
    added: Share { count: added.length(), months: added.label() },
    pledged: Share { count: spans.total_length(found.pledged), months: spans.label(found.pledged) },
    offered: Share { count: spans.total_length(found.offered), months: by_whom.join("\n") },
    open: Share { count: spans.total_length(found.open), months: spans.label(found.open) },
  }
}

pub view AdditionsTable(proposal: Proposal, current: Plan) {
  live columns = [
    data_table.column("title", "Package version"),
    data_table.column("added.count", "Would add", also_shows: ["added.months"]),
    data_table.column("pledged.count", "Already pledged", also_shows: ["pledged.months"]),
    data_table.column("offered.count", "Offered", also_shows: ["offered.months"]),
    data_table.column("open.count", "Open", also_shows: ["open.months"]),
  ]
  live rows = current.versions.filter_map(version => row_for(version, proposal, current.this_month))
  live table = data_table.table(@rows, row => row.id, @columns)

  <DataTable table={@table} label="Months that it would add" empty="It adds no month of any version." class="additions">
    view cell(row, field) {
      match field {
        "added.count" => <ShareCell share={row.added}/>
        "pledged.count" => <ShareCell share={row.pledged}/>
        "offered.count" => <ShareCell share={row.offered}/>
        "open.count" => <ShareCell share={row.open}/>
        else => <a href="/packages/{row.id}">{row.title}</a>
      }
    }
  </DataTable>
}

view ShareCell(share: Share) {
  <div class="share">
    <b>"{share.count}"</b>
    for i, line in share.months.lines() key i { <small class="muted">{line}</small> }
  </div>
}
