// Records the fish that she types, and shows the question about one, or else the board.
import editing { Draft }
import ../rules/pile { Pile }
import ../rules/recording { Queried, Reading }
import ../rules/sheet { Grade, Sheet }
import ../rules/species { Species }
import ../rules/units { Measurement }
import ../state/store
import ./board { Board }
import ./fish_form { FishForm }
import ./last_fish { LastFish }
import ./new_fish { NewFish }
import ./query { Query }
import ./requests { RequestPanel, requests_on }
import ./typed_number
import ./typed_pile { read_pile }
import ./typing_on { StrayDigits }
import ./under_query

pub view FishEntry(sheet: Sheet, species: Species, grade: Grade, edit entry: Draft<Measurement>) {
  live requests = requests_on(sheet)
  live latest = store.survey.log.all.find_last_where(fish => fish.counts_on(sheet))
  live needs_weight = species.weighing == :every_fish

  // The latest pile that was entered here, and the position of its last fish.
  var last_pile: (Pile, Size)? = none

  fn record(fish: NewFish, is_confirmed: Bool) {
    save(fish, is_confirmed) catch Queried(query) {
      return under_query.begin(:fish(fish, query.doubt))
    }

    start_over()
    @requests.announce()
  }

  fn save(fish: NewFish, is_confirmed: Bool) {
    match fish {
      :single(measurement) => store.record(sheet, Reading { grade, measurement, is_confirmed })
      :pile(pile) => {
        store.record_pile(sheet, grade, pile, is_confirmed)
        @last_pile = (pile, store.survey.log.all.size - 1)
      }
    }
  }

  fn start_over() {
    @entry = Draft<Measurement>.blank()
    under_query.end(:fish)
    Window.focus("length")
  }

  <under_query.Scope kind={:fish}/>

  // Typing ends a query, so that what's confirmed is always what's in the fields.
  <FishForm
    entry={edit @entry}
    needs_weight={@needs_weight}
    is_disabled={@requests.open is not none}
    on.enter={record(value, false)}
    on.edit={under_query.end(:fish)}
  />
  if @requests.open is some(request) {
    <RequestPanel
      request={request}
      species={species}
      on.weighed={@requests.announce()}
      on.finished={Window.focus("length")}
    />
  } else if under_query.of(:fish) is some(:fish(fish, doubt)) {
    <Query
      doubt={doubt}
      measurement={fish.measurement()}
      species={species}
      count={fish.count()}
      on.answer={if value { record(fish, true) } else { start_over() }}
    />
  } else {
    <StrayDigits field_id="length"/>
    <FishOnBoard species={species} entry={@entry} latest={@latest}/>
    <LastFish latest={@latest} last_pile={@last_pile} needs_weight={@needs_weight}/>
  }
}

// The last fish stays on the board until the next is begun.
view FishOnBoard(species: Species, entry: Draft<Measurement>, latest: Size?) {
  pile = read_pile(entry.length.text(), typed_number.has_decimal_comma)
  length = pile?.length else entry.length.value()
  last = if length is none { latest.map(at => store.survey.log.all[at].measurement) } else { none }

  <Board
    species={species}
    length={last?.length else length}
    weight={if last is some(fish) { fish.weight } else { entry.weight.value() }}
  />
}
