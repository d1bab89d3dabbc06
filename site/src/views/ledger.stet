// Practice's table of plates.
import fields
import extra/data_table
import ../bench
import ../rules/countable { Countable, Standing }
import ../rules/figures { dilution_text, span_text, volume_text }
import ../rules/plate { Plate }
import ../settings
import ./range_choice { RangeChoice }
import ./standing_badge { StandingBadge }

// `by_you` counts colonies, and `unjudged` counts blobs.
data Row {
  name: Text,
  dilution: Text,
  volume: Text,
  by_page: Int,
  by_you: Int,
  unjudged: Int,
  colonies: Text,
  standing: Standing,
}

Row is fields.Fields

fn row_for(plate: Plate, countable: Countable) -> Row {
  Row {
    name: plate.name,
    dilution: dilution_text(plate.dilution),
    volume: volume_text(plate.volume),
    by_page: plate.blobs.count(blob => blob.status == :obvious),
    by_you: plate.blobs.sum(blob => if blob.status is :judged(colonies) { colonies } else { 0 }),
    unjudged: plate.blobs.count(blob => blob.status == :unjudged),
    colonies: span_text(plate.count()),
    standing: countable.standing(plate.count()),
  }
}

// The rows stay in the order of the dilution series, so no column can be sorted.
fn column(
  field: Str,
  label: Str,
  numeric: Bool = true,
  cell_class: HtmlName? = none,
) -> data_table.Column {
  data_table.column(field, label, sortable: false, numeric: numeric, cell_class: cell_class)
}

pub view Ledger() {
  live rows = bench.plates.map(plate => row_for(plate, settings.countable))
  live columns = [
    column("name", "Plate", numeric: false),
    column("dilution", "Dilution"),
    column("volume", "Plated"),
    column("by_page", "Obvious", cell_class: "wide-only"),
    column("by_you", "By you", cell_class: "wide-only"),
    column("unjudged", "Unjudged blobs", cell_class: "wide-only"),
    column("colonies", "Colonies"),
    column("standing", "Standing", numeric: false, cell_class: "card-top"),
  ]
  live table = data_table.table(@rows, row => row.name, @columns)

  <section class="panel ledger" aria-labelledby="ledger-title">
    <header>
      <h2 id="ledger-title">"The plates"</h2>
      <RangeChoice/>
    </header>
    <data_table.Table table={@table} label="Counts by plate">
      view cell(row, field) {
        match field {
          "standing" => <StandingBadge standing={row.standing}/>
          "colonies" => <strong>{row.colonies}</strong>
          else => "{@table.cell_text(row, field)}"
        }
      }
    </data_table.Table>
  </section>
}
