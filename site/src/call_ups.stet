// The pledges whose spare months an extension would call on.
import fields
import extra/data_table
import ../../share/plan { Plan }
import ../../share/preview { Preview }
import ../../share/spans

data CallUpRow { pledge_id: Text, maintainer: Text, version_id: Text, title: Text, months: Text }

pub CallUpRow is fields.Fields

fn rows_of(change: Preview, current: Plan) -> List<CallUpRow> {
  months_by_pledge = Map.of(change.call_ups, it => (it.pledge_id, it.months))
  var rows = List<CallUpRow>()
  for version in current.versions {
    for pledge in version.pledges {
      months = months_by_pledge.get(pledge.id) else continue
      rows.push(CallUpRow {
        pledge_id: pledge.id,
        maintainer: pledge.maintainer,
        version_id: version.id,
        title: version.title(),
        months: spans.label(months),
      })
    }
  }

  rows
}

// It has no search or filter, since one that was left on could hide a pledge from the lead.
pub view CallUps(change: Preview, current: Plan) {
  live columns = [
    data_table.column("maintainer", "Maintainer"),
    data_table.column("title", "Package version"),
    data_table.column("months", "Spare months", sortable: false),
  ]
  live rows = rows_of(change, current)
  live table = data_table.table(@rows, row => row.pledge_id, @columns)

  <section>
    <hgroup>
      <h2>"Pledges that this calls on"</h2>
      <p>"These months are spare now, so their makers may have other plans."</p>
    </hgroup>
    <data_table.Table table={@table} label="Pledges that this calls on">
      view cell(row, field) {
        match field {
          "title" => <a href="/packages/{row.version_id}">{row.title}</a>
          else => "{@table.cell_text(row, field)}"
        }
      }
    </data_table.Table>
    <data_table.Footer table={@table}/>
  </section>
}
