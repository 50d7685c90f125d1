// A fish whose ear bone is wanted stops the board. She's asked for its weight if that's still to
// come, and then for its ear bone.
import ../rules/recording { awaiting_ear_bone }
import ../rules/sheet { Sheet }
import ../rules/species { Species }
import ../state/chime
import ../state/store
import ./ear_bone_request { EarBoneRequest }
import ./weight_request { WeightRequest }

pub type Request = weight(position: Size) | ear_bone(position: Size)

// The request that's open on a sheet, and its chime. A request chimes once, as it opens:
// - One for a weight chimes whatever raised it, which may be a correction, a restoring, or a pile's
//   line moving up.
// - One for an ear bone chimes only if an entry at the board raised it. So call `announce` after
//   each of those.
// - One that was waiting is silent, since a browser allows no sound just after a reload.
pub helper requests_on(sheet: Sheet) {
  pub live open: Request? = awaiting_ear_bone(store.survey, sheet).map(request_for)

  var known = @open

  pub fn announce() {
    if @open is not none and @open != @known { chime.play(:ear_bone) }
    @known = @open
  }

  task follow_survey {
    restart on @open

    if @open is some(:weight(_)) { announce() } else { @known = @open }
  }
}

fn request_for(position: Size) -> Request {
  if store.survey.log.all[position].is_weight_due() {
    :weight(position)
  } else {
    :ear_bone(position)
  }
}

pub view RequestPanel(request: Request, species: Species, on.weighed, on.finished) {
  match request {
    :weight(position) => {
      length = store.survey.log.all[position].measurement.length
      <WeightRequest
        key={(position, length)}
        position={position}
        length={length}
        species={species}
        on.answered={on.weighed()}
      />
    }
    :ear_bone(position) => <EarBoneRequest
      key={position}
      position={position}
      fish={store.survey.log.all[position]}
      species={species}
      on.answered={on.finished()}
    />
  }
}
