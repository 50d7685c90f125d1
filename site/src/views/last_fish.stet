// The line under the board, which says what was last recorded.
import ../rules/fish { EarBone, Fish }
import ../rules/pile { Pile }
import ../state/store
import ./wording { centimeters, grams }

// `latest` is the position of the sheet's last fish that counts. `last_pile` is the latest pile
// that was entered at this board, with the position of its last fish.
pub view LastFish(latest: Size?, last_pile: (Pile, Size)?, needs_weight: Bool) {
  <p class="last-fish" role="status">
    if last_pile is some((pile, last)) and last == latest and is_whole(pile, last) {
      <LastPile pile={pile} last={last}/>
    } else if latest is some(position) {
      fish = store.survey.log.all[position]
      "Last recorded: fish {position + 1}, "
      weight = fish.measurement.weight.map(it => grams(it)) else "not weighed"
      <strong>"{centimeters(fish.measurement.length)}, {weight}"</strong>
      if fish.confirmed is some(doubt) { ", confirmed {doubt.label}" }
      ". {outcome(fish.ear_bone)}"
    } else if needs_weight {
      "Type a length, press Enter, type a weight, and press Enter again."
    } else {
      "Type a length, or a length × a count, and press Enter. A weight is asked for only with an ear bone."
    }
  </p>
}

fn fish_in(pile: Pile, last: Size) -> List<Fish> {
  store.survey.log.all[last + 1 - pile.count..last + 1]
}

// Its count stops being true once one of its fish is struck out, or corrected to another length.
fn is_whole(pile: Pile, last: Size) -> Bool {
  fish_in(pile, last).all(fish => not fish.is_struck and fish.measurement.length == pile.length)
}

view LastPile(pile: Pile, last: Size) {
  fish = fish_in(pile, last)
  collected = fish.count(it => it.envelope() is not none)
  missed = fish.count(it => it.ear_bone == :missed)

  "Last recorded: "
  <strong>"{pile.count} fish of {centimeters(pile.length)}"</strong>
  if pile.count > 1 {
    ", numbered {last + 2 - pile.count} to {last + 1}"
  } else {
    ", numbered {last + 1}"
  }
  if fish[0].confirmed is some(doubt) and fish.all(it => it.confirmed == doubt) {
    ", confirmed {doubt.label}"
  }
  if collected + missed == 0 {
    ". No ear bone is needed."
  } else {
    ". Ear bones: {collected} collected, {missed} missed."
  }
}

fn outcome(ear_bone: EarBone) -> Text {
  match ear_bone {
    :not_needed => "No ear bone is needed."
    :due => "Its ear bone is wanted."
    :collected(envelope) => "Its ear bone is in envelope {envelope}."
    :missed => "Its ear bone was missed."
    :moved => "Its envelope was moved to another fish."
    :in_line => "Its ear bone may yet be wanted."
  }
}
