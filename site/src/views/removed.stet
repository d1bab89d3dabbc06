// Bringing back a removed plate: the latest by one press, or any of them from a list.
import icons { Icon }
import widgets/dialog { Dialog }
import ../my_plates
import ../rules/entry { Entry, letter_name }
import ../rules/figures { dilution_text }
import ../rules/logbook { Offer, most_removed }
import ./dialog_header { DialogHeader }

pub view BringBack(latest: Offer) {
  var is_choosing = false

  // The button keeps the focus while it can be pressed again, and then hands it to the plate.
  fn bring_back_latest() {
    letter = my_plates.bring_back(latest) else return
    if my_plates.offers.is_empty() or my_plates.is_full { Window.focus("plate-{letter}") }
  }

  fn bring_back(chosen: Offer) {
    letter = my_plates.bring_back(chosen) else return
    @is_choosing = false
    Window.focus("plate-{letter}")
  }

  // The second half of a double click would bring back a plate whose name nobody had seen.
  <button
    class="latest"
    disabled={my_plates.is_full}
    aria-describedby="bring-back-note"
    on.click={if event.click_count <= 1 { bring_back_latest() }}
  >
    <Icon name={icons.undo_2}/>"Bring back plate {latest.plate.name()}"
  </button>
  <button class="ghost" aria-haspopup="dialog" on.click={@is_choosing = true}>
    <Icon name={icons.history}/>"Removed plates ({my_plates.offers.size})"
  </button>
  <span id="bring-back-note" class="muted note">
    if my_plates.is_full { {no_room()} } else { {new_letter_note(latest.plate)} }
  </span>
  if @is_choosing {
    <Chooser on.choose={bring_back(value)} on.close={@is_choosing = false}/>
  }
}

view Chooser(on.choose: Offer, on.close) {
  <Dialog aria-labelledby="removed-title" on.close={on.close()}>
    <DialogHeader id="removed-title" title="Removed plates" on.close={on.close()}/>
    <p class="muted">
      "The last {most_removed} are kept, latest first. "
      if my_plates.is_full { {no_room()} }
    </p>

    // The list takes the focus when another tab brings back the plate that had it.
    <ul class="list" tabindex="-1">
      for offer in my_plates.offers key offer {
        <li>
          <div>
            <strong>"Plate {offer.plate.name()}"</strong>
            <span class="typed">{as_typed(offer.plate)}</span>
          </div>
          <button
            aria-label="Bring back plate {offer.plate.name()}: {as_typed(offer.plate)}"
            disabled={my_plates.is_full}
            on.click={on.choose(offer)}
          >
            "Bring back"
          </button>
          <span class="muted note">{new_letter_note(offer.plate)}</span>
        </li>
      }
    </ul>
  </Dialog>
}

fn no_room() -> Text {
  words = "There's no room to bring a plate back until you remove one."
  if my_plates.offers.size < most_removed { return words }
  "{words} That will forget the earliest of the {most_removed} removed plates."
}

fn new_letter_note(plate: Entry) -> Text {
  letter = my_plates.letter_for(plate) else return ""
  if letter == plate.letter { return "" }
  "There's another plate {plate.name()} now, so it will come back as plate {letter_name(letter)}."
}

fn as_typed(plate: Entry) -> Text {
  var parts: List<Text> = [
    match plate.dilution {
      none => "no dilution"
      some(0) => "undiluted"
      some(dilution) => "dilution {dilution_text(dilution)}"
    },
    if plate.volume.is_blank() { "no volume" } else { "volume {plate.volume}" },
    if plate.colonies.is_blank() { "no count" } else { "colonies {plate.colonies}" },
  ]
  if plate.is_spoiled { parts.push("spoiled") }
  parts.join(", ")
}
