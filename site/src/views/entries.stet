// The table in which a student enters their own plates.
import fields
import icons { Icon }
import extra/data_table
import ../my_plates
import ../rules/entry { Entry, Problem, most_plates }
import ../rules/figures { dilution_text }
import ../settings
import ./range_choice { RangeChoice }
import ./removed { BringBack }
import ./standing_badge { StandingBadge }

data Row { name: Text, entry: Entry }

Row is fields.Fields

// Each has a set width, so that the fields stay put as the words beside them change.
fn column(
  field: Str,
  label: Str,
  width: data_table.Width,
  cell_class: HtmlName? = none,
) -> data_table.Column {
  data_table.column(
    field,
    label,
    sortable: false,
    width: width,
    cell_class: cell_class,
    has_data: false,
  )
}

fn add_plate() {
  letter = my_plates.add() else return
  Window.focus("dilution-{letter}")
}

pub view Entries() {
  live rows = my_plates.entries.map(it => Row { name: it.name(), entry: it })
  live columns = [
    data_table.column("name", "Plate", sortable: false, width: 48),
    column("dilution", "Dilution", 128, "wrap"),
    column("volume", "Volume (mL)", 112, "wrap"),
    column("colonies", "Colonies", 124, "wrap"),
    column("spoiled", "Spoiled", 72),
    column("standing", "Standing", 144, "card-top"),
    data_table.actions_column("Remove"),
  ]
  live table = data_table.table(@rows, row => row.name, @columns)

  // The panel takes the focus when the row that had it goes.
  <section class="panel entries" aria-labelledby="entries-title" tabindex="-1">
    <header>
      <h2 id="entries-title">"The plates"</h2>
      <RangeChoice/>
    </header>
    <p class="muted">
      "Give each plate's dilution, the volume that you spread and its colonies. Where blobs are doubtful, give a range such as 48-52. If they're too numerous to count, write TNTC."
    </p>
    if @rows.is_empty() {
      <p class="empty">"There are no plates yet."</p>
    } else {
      <data_table.Table table={@table} label="Your plates">
        view cell(row, field) { <Cell plate={row.entry} field={field}/> }
      </data_table.Table>
    }
    <footer>
      <button class="primary" disabled={my_plates.is_full} on.click={add_plate()}>
        <Icon name={icons.plus}/>"Add a plate"
      </button>
      if my_plates.offers.first() is some(latest) { <BringBack latest={latest}/> }
      if my_plates.is_full {
        <span class="muted">"My plates holds up to {most_plates}."</span>
      }
    </footer>
  </section>
}

view Cell(plate: Entry, field: Str) {
  live letter = plate.letter
  live name = "Plate {plate.name()}"

  match field {
    "name" => <strong id="plate-{@letter}" tabindex="-1">{plate.name()}</strong>
    "dilution" => <Explained id="dilution-{@letter}-problem" problem={plate.dilution_problem()}>
      <select
        id="dilution-{@letter}"
        aria-label="{@name} dilution"
        aria-invalid={plate.dilution_problem() is some(:bad(_))}
        aria-describedby="dilution-{@letter}-problem"
        value={plate.dilution}
        on.change={my_plates.change(@letter, :dilution(value))}
      >
        <option value="">"Choose"</option>
        <option value="0">"Undiluted"</option>
        for dilution in 1..=8 {
          <option value="{dilution}">{dilution_text(dilution)}</option>
        }
      </select>
    </Explained>
    "volume" => <Explained id="volume-{@letter}-problem" problem={plate.volume_problem()}>
      <input
        inputmode="decimal"
        autocomplete="off"
        aria-label="{@name} volume (mL)"
        aria-invalid={plate.volume_problem() is some(:bad(_))}
        aria-describedby="volume-{@letter}-problem"
        value={plate.volume}
        on.input={my_plates.change(@letter, :volume(value))}
      />
    </Explained>
    "colonies" => <Explained id="colonies-{@letter}-problem" problem={plate.colonies_problem()}>
      // A phone's number pad has no dash for a range, and no letters for TNTC.
      <input
        autocomplete="off"
        autocapitalize="characters"
        spellcheck="false"
        aria-label="{@name} colonies"
        aria-invalid={plate.colonies_problem() is some(:bad(_))}
        aria-describedby="colonies-{@letter}-problem"
        value={plate.colonies}
        on.input={my_plates.change(@letter, :colonies(value))}
      />
    </Explained>
    "spoiled" => <input
      type="checkbox"
      aria-label="{@name} spoiled"
      checked={plate.is_spoiled}
      on.change={my_plates.change(@letter, :spoiled(checked))}
    />
    "standing" => <StandingBadge standing={plate.standing(settings.countable)}/>

    // The second half of a double click would remove the plate that has moved up.
    else => <button
      class="ghost icon"
      aria-label="Remove plate {plate.name()}"
      on.click={if event.click_count <= 1 { my_plates.remove(@letter) }}
    >
      <Icon name={icons.trash_2}/>
    </button>
  }
}

// A field, with whatever is wrong with it.
view Explained(id: HtmlName, problem: Problem?, children: view()) {
  <div class="field">
    children()
    <small id={id} class="problem" class.bad={problem is some(:bad(_))}>
      if problem is some(:missing(words) | :bad(words)) { {words} }
    </small>
  </div>
}
