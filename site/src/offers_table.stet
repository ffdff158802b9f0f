// Offers, with the button by which their maker withdraws one.
import fields
import extra/data_table { DataTable }
import widgets/dialog
import ../../share/plan { Offer, Plan }
import ../../src/account { Me }
import ../../src/offers

pub data OfferRow {
  offer: Offer,
  version_id: Text,
  title: Text,
  edition: Text,
  months: Text,
  remark: Text,
}

pub OfferRow is fields.Fields

pub fn offer_rows(current: Plan, is_wanted: fn(Offer) -> Bool) -> List<OfferRow> {
  var rows = List<OfferRow>()
  for version in current.versions {
    for offer in version.offers {
      if not is_wanted(offer) { continue }
      rows.push(OfferRow {
        offer,
        version_id: version.id,
        title: version.title(),
        edition: current.edition(offer.edition_id)?.name
          else panic("an offer ends with its edition"),
        months: offer.span.label(),
        remark: if offer.counts { "" } else { "Doesn't count: not a working maintainer" },
      })
    }
  }

  rows
}

pub view OffersTable(rows: List<OfferRow>, me: Me) {
  live columns = [
    data_table.column("title", "Package version"),
    data_table.column("offer.maintainer", "Maintainer", also_shows: ["remark"]),
    data_table.column("edition", "Proposal for"),
    data_table.column("offer.span.first", "Months", also_shows: ["months"]),
    data_table.column("offer.note", "Note", cell_class: "wrap"),
    data_table.actions_column("Withdraw", width: 110),
  ]
  live table = data_table.table(rows, row => row.offer.id, @columns)

  <DataTable table={@table} label="Offers" empty="Nobody has made an offer yet." class="offers">
    view cell(row, field) {
      match field {
        "title" => <a href="/packages/{row.version_id}">{row.title}</a>
        "offer.maintainer" => <div class="share">
          <span>{row.offer.maintainer}</span>
          if not row.remark.is_empty() { <small class="warning">{row.remark}</small> }
        </div>
        "edition" => <a href="/editions/{row.offer.edition_id}/proposal">{row.edition}</a>
        "offer.span.first" => "{row.months}"
        "actions" => <WithdrawButton row={row} me={me}/>
        else => "{@table.cell_text(row, field)}"
      }
    }
  </DataTable>
}

// This draws nothing unless they can withdraw it.
view WithdrawButton(row: OfferRow, me: Me) {
  if row.offer.maintainer_id == me.id and me.allowed.has(:offer) {
    <button
      class="ghost small"
      aria-label="Withdraw your offer for {row.edition} of {row.title}, {row.months}"
      on.click={
        if await dialog.confirm(
          "Withdraw your offer?",
          detail: "Extending {row.edition} would no longer pledge you to {row.title} in {row.months}.",
          accept: "Withdraw it",
          is_destructive: true,
        ) {
          await Server.offers.withdraw(row.offer.id)
        }
      }
    >
      "Withdraw"
    </button>
  }
}
