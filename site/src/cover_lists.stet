// Whose word an extension would rest on: the pledges whose spare months it would call on, and the
// offers that it would take up.
import fields
import extra/data_table
import ../../share/plan { Plan, Version }
import ../../share/preview { Preview }
import ../../share/spans { Span }

// `id` is a pledge's or an offer's.
data CoverRow { id: Text, maintainer: Text, version_id: Text, title: Text, months: Text }

pub CoverRow is fields.Fields

fn row_for(id: Str, maintainer: Str, version: Version, months: [Span]) -> CoverRow {
  CoverRow {
    id,
    maintainer,
    version_id: version.id,
    title: version.title(),
    months: spans.label(months),
  }
}

fn call_up_rows(change: Preview, current: Plan) -> List<CoverRow> {
  months_by_pledge = Map.of(change.call_ups, it => (it.pledge_id, it.months))
  current.versions.flat_map(
    version => version.pledges.filter_map(
      pledge => row_for(pledge.id, pledge.maintainer, version, try months_by_pledge.get(pledge.id))
    )
  )
}

fn take_up_rows(change: Preview, current: Plan) -> List<CoverRow> {
  months_by_offer = Map.of(change.take_ups, it => (it.offer_id, it.months))
  current.versions.flat_map(
    version => version.offers.filter_map(
      offer => row_for(offer.id, offer.maintainer, version, try months_by_offer.get(offer.id))
    )
  )
}

pub view CallUps(change: Preview, current: Plan) {
  <CoverList
    title="Pledges that this calls on"
    detail="These months are spare now, so their makers may have other plans."
    months_label="Spare months"
    rows={call_up_rows(change, current)}
    class="call-ups"
  />
}

pub view TakeUps(change: Preview, current: Plan) {
  <CoverList
    title="Offers that this takes up"
    detail="These months become their makers' pledges. Any others that were offered bind nobody."
    months_label="Months taken up"
    rows={take_up_rows(change, current)}
    class="take-ups"
  />
}

// It has no search or filter, since one that was left on could hide a row from the lead.
view CoverList(title: Str, detail: Str, months_label: Str, rows: List<CoverRow>, ...section) {
  live columns = [
    data_table.column("maintainer", "Maintainer"),
    data_table.column("title", "Package version"),
    data_table.column("months", months_label, sortable: false, cell_class: "wrap"),
  ]
  live table = data_table.table(rows, row => row.id, @columns)

  <section ...>
    <hgroup><h2>{title}</h2><p>{detail}</p></hgroup>
    <data_table.Table table={@table} label={title}>
      view cell(row, field) {
        match field {
          "title" => <a href="/packages/{row.version_id}">{row.title}</a>
          else => "{@table.cell_text(row, field)}"
        }
      }
    </data_table.Table>
    <data_table.Footer table={@table}/>
  </section>
}
