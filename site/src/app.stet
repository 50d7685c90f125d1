import icons { Icon }
import router
import site
import widgets/dialog
import widgets/toasts
import widgets/tooltips
import ./rules/example
import ./rules/fish_log { FishLog }
import ./rules/pile
import ./rules/recording
import ./rules/survey { Survey }
import ./state/chime { BrowserSpeaker, Speaker }
import ./state/place
import ./state/store
import ./state/turn { BrowserLocks, Locks }
import ./views/backup { SaveFailure, UnreadableSurvey }
import ./views/envelopes_screen { EnvelopesScreen }
import ./views/files_screen { FilesScreen }
import ./views/haul_screen { HaulScreen }
import ./views/leaving
import ./views/new_survey { ExampleNotice, NewSurveyDialog }
import ./views/other_tab { OtherTabNotice }
import ./views/protocol_screen { ProtocolScreen }
import ./views/under_query

// A boat is often out of reach of any network.
const config = site.Config { base: "./", offline: site.Offline {} }

with Speaker = BrowserSpeaker {}
with Locks = BrowserLocks {}

// No screen, now or later, reaches a fish except through the changes that recording and pile prove.
claim never uses FishLog.add except [Survey.add_fish]
claim never uses FishLog.replace except [Survey.replace_fish]
claim never uses Survey.add_fish except [recording.record, pile.record_pile]

claim never uses Survey.replace_fish except [
  recording.correct,
  recording.answer_weight,
  recording.answer_ear_bone,
  recording.set_struck,
  recording.answer_by_moving,
  recording.correct_by_moving,
  pile.ask_next_in_line,
]

// A basket gets past the query for a heavy one only when Undo puts it back.
claim never uses Survey.add_basket except [
  Survey.weigh_basket,
  store.put_back,
  example.example_survey,
]

claim before store.put_back(basket) { store.remove_basket(basket.id) called }

// The record is erased only after a yes, or from the dialog that says what a new survey erases.
claim before store.replace_survey(_) { dialog.confirm returned true }
claim never uses store.start_new_survey except [NewSurveyDialog]
claim never uses store.overwrite except [store.replace_survey, store.start_new_survey]

// The step, the species and the haul change only if no new fish, weight or basket is under query,
// or she agrees to leave it.
claim before place.open_step(_) { leaving.may_leave returned true }
claim before place.open_species(_) { leaving.may_leave returned true }
claim before place.open_haul(_) { leaving.may_leave returned true }

// A haul or a species is removed only after a yes.
claim before store.remove_haul(_) { dialog.confirm returned true }
claim before store.remove_species(_) { dialog.confirm returned true }

// Only the tab whose turn it is writes the survey.
claim before store.amend(_) { turn.is_ours returned true }
claim before store.overwrite(_) { turn.is_ours returned true }

// Nothing else writes to the browser's storage, of which Stet counts a lock as part.
claim never uses Storage.set except [
  store.amend,
  store.overwrite,
  place.adjust,
  chime.toggle,
  turn.remember,
  turn.with_lock_if_free,
]

type Screen = haul | envelopes | protocol | files

// The screen is in the query and not the path, so that any host of plain files can serve the page.
live screen = Screen.from_name(router.query("screen") else "") else :haul

view Page() {
  match turn.turn {
    :unknown => {}
    :ours => <WorkingPage/>
    :anothers | :still_anothers => <OtherTabNotice/>
  }
}

view WorkingPage() {
  <div class="shell">
    <header class="dark">
      <span class="brand"><Icon name={icons.fish_symbol}/>"Catch Sampling Sheet"</span>
      <nav>
        <ScreenLink to={:haul}><Icon name={icons.clipboard_list}/>"Haul sheet"</ScreenLink>
        <ScreenLink to={:envelopes}><Icon name={icons.mail}/>"Envelopes"</ScreenLink>
        <ScreenLink to={:protocol}><Icon name={icons.ruler}/>"Protocol"</ScreenLink>
        <ScreenLink to={:files}><Icon name={icons.folder}/>"Files"</ScreenLink>
      </nav>
      <div class="row">
        <span class="survey-name wide-only">{store.survey.name}</span>
        <button
          class="ghost icon screen-only"
          aria-label="Chime at each question"
          data-tip="Chime at each question"
          aria-pressed={chime.is_on}
          on.click={chime.toggle()}
        >
          <Icon name={if chime.is_on { icons.volume_2 } else { icons.volume_x }}/>
        </button>
      </div>
    </header>
    <main>
      if store.has_save_failed { <SaveFailure/> }
      // Surveys reuse each other's ids, so nothing that's begun in one may carry on in the next.
      if store.is_unreadable {
        <UnreadableSurvey/>
      } else {
        <CurrentScreen key={store.times_replaced}/>
      }
    </main>
  </div>
  <dialog.ConfirmDialog/>
  <toasts.ToastList/>
  <tooltips.Tooltips/>
}

view ScreenLink(to: Screen, children: view()) {
  // The router's hold_before_leaving would also ask at Back and at a reload.
  fn follow(event: PointerEvent) {
    is_for_new_tab = event.ctrl or event.meta or event.shift
    if under_query.entries.is_empty() or to == @screen or is_for_new_tab { return }
    event.prevent_default()
    leaving.open_screen("?screen={to.name}")
  }

  <a href="?screen={to.name}" aria-current={if to == @screen { "page" }} on.click={follow(event)}>
    children()
  </a>
}

view CurrentScreen() {
  match @screen {
    :haul => {
      <ExampleNotice/>
      <HaulScreen/>
    }
    :envelopes => <EnvelopesScreen/>
    :protocol => <ProtocolScreen/>
    :files => <FilesScreen/>
  }
}
