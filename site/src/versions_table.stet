// A table of package versions, with the months that each has left to carry.
import fields
import extra/data_table { DataTable }
import ../../share/coverage { is_gap, Load }
import ../../share/months { Month }
import ../../share/plan { Version }

table Status | label: Str         | tone: Literal {
  gap_now    | "Uncovered now"    | "danger"
  gap_ahead  | "Gap ahead"        | "warning"
  pledged    | "Fully pledged"    | "success"
  not_alone  | "Nothing to carry" | "muted"
}

data VersionRow {
  id: Text,
  title: Text,
  editions: Text,
  upstream_until: Month,
  upstream_label: Text,
  load: Load,
  status: Status,
}

pub VersionRow is fields.Fields

fn status_of(version: Version, this_month: Month) -> Status {
  claim (result is :gap_now) == is_gap(version, this_month)
  claim (result is :gap_now | :gap_ahead)
    == any month: Month { month >= this_month and is_gap(version, month) }
  claim (result is :not_alone) == (coverage.months_alone(version, this_month) == 0)

  proof coverage.alone_months_are_counted(version, this_month)
  if coverage.alone_since(version, this_month) is none { return :not_alone }
  next_gap = coverage.next_gap(version, this_month) else return :pledged
  if next_gap == this_month { :gap_now } else { :gap_ahead }
}

fn row_for(version: Version, this_month: Month) -> VersionRow {
  VersionRow {
    id: version.id,
    title: version.title(),
    editions: version.edition_names(),
    upstream_until: version.upstream_until,
    upstream_label: version.upstream_until.label(),
    load: coverage.load(version, this_month),
    status: status_of(version, this_month),
  }
}

pub view VersionsTable(versions: [Version], this_month: Month) {
  live statuses = Status.all.map(it => data_table.FilterOption { value: it.name, label: it.label })
  live columns = [
    data_table.column("title", "Package version"),
    data_table.column("editions", "In editions", cell_class: "wrap"),
    data_table.column("upstream_until", "Upstream through", also_shows: ["upstream_label"]),
    data_table.column("load.alone", "Months to carry"),
    data_table.column("load.unpledged", "In gaps"),
    data_table.column("status", "Status", options: @statuses),
  ]
  live rows = versions.map(version => row_for(version, this_month))
  live table = data_table.table(@rows, row => row.id, @columns)

  <DataTable table={@table} label="Package versions" empty="No package versions are listed yet.">
    view cell(row, field) {
      match field {
        "title" => <a class="row-link" href="/packages/{row.id}">{row.title}</a>
        "upstream_until" => "{row.upstream_label}"
        "status" => <span class="status {row.status.tone}">{row.status.label}</span>
        else => "{@table.cell_text(row, field)}"
      }
    }
  </DataTable>
}
