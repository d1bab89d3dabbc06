// The table of plates, and the countable range that decides which of them are used.
import fields
import extra/data_table
import ../bench
import ../rules/countable { Countable, Standing }
import ../rules/figures { count_text, dilution_text, volume_text }
import ../rules/plate { Plate }
import ../settings
import ./countable_slider { CountableSlider }

// `by_you` counts colonies, and `unjudged` counts blobs.
data Entry {
  name: Text,
  dilution: Text,
  volume: Text,
  by_page: Int,
  by_you: Int,
  unjudged: Int,
  colonies: Text,
  standing: Standing,
}

Entry is fields.Fields

fn entry_for(plate: Plate, countable: Countable) -> Entry {
  Entry {
    name: plate.name,
    dilution: dilution_text(plate.dilution),
    volume: volume_text(plate.volume),
    by_page: plate.blobs.count(blob => blob.status == :obvious),
    by_you: plate.blobs.sum(blob => if blob.status is :judged(colonies) { colonies } else { 0 }),
    unjudged: plate.blobs.count(blob => blob.status == :unjudged),
    colonies: count_text(plate.count()),
    standing: countable.standing(plate.count()),
  }
}

// The rows stay in the order of the dilution series, so no column can be sorted.
fn column(
  field: Str,
  label: Str,
  numeric: Bool = true,
  cell_class: HtmlName? = none,
) -> data_table.Column {
  data_table.column(field, label, sortable: false, numeric: numeric, cell_class: cell_class)
}

table tone(standing: Standing) -> Literal {
  :usable     => "badge success"
  :borderline => "badge warning"
  else        => "badge"
}

pub view StandingBadge(standing: Standing) {
  <span class={tone(standing)}>{standing.label}</span>
}

pub view Ledger() {
  live entries = bench.plates.map(plate => entry_for(plate, settings.countable))
  live columns = [
    column("name", "Plate", numeric: false),
    column("dilution", "Dilution"),
    column("volume", "Plated"),
    column("by_page", "Obvious", cell_class: "wide-only"),
    column("by_you", "By you", cell_class: "wide-only"),
    column("unjudged", "Unjudged blobs", cell_class: "wide-only"),
    column("colonies", "Colonies"),
    column("standing", "Standing", numeric: false, cell_class: "card-top"),
  ]
  live table = data_table.table(@entries, entry => entry.name, @columns)

  <section class="panel ledger" aria-labelledby="ledger-title">
    <header>
      <h2 id="ledger-title">"The plates"</h2>
      <RangeChoice/>
    </header>
    <data_table.Table table={@table} label="Counts by plate">
      view cell(entry, field) {
        match field {
          "standing" => <StandingBadge standing={entry.standing}/>
          "colonies" => <strong>{entry.colonies}</strong>
          else => "{@table.cell_text(entry, field)}"
        }
      }
    </data_table.Table>
  </section>
}

pub view RangeChoice() {
  <div class="range">
    <span>
      "Countable: "<strong>"{settings.countable.least}–{settings.countable.most} colonies"</strong>
    </span>
    <CountableSlider/>
  </div>
}
