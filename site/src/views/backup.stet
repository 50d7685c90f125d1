import browser
import icons { Icon }
import json
import uploads
import widgets/dialog
import widgets/toasts
import ../rules/species { starting_species }
import ../rules/survey { Survey }
import ../state/store
import ./new_survey { NewSurveyDialog, contents_of }

pub view SurveyPanel() {
  var is_starting = false

  <section class="panel">
    <h2>"This survey"</h2>
    <label>"Name" <input value={store.survey.name} on.change={store.rename(value)}/></label>
    <ul class="list">
      <li>
        <div>
          "Back it up"<small>"One file with everything in it. Do this after each haul."</small>
        </div>
        <BackupButton/>
      </li>
      <li>
        <div>
          "Go back to a backup"
          <small>"It replaces this survey, and can come from another computer."</small>
        </div>
        <uploads.FileButton
          accept=".json"
          multiple={false}
          on.files={for file in value { restore(file) }}
        >
          "Open a backup"
        </uploads.FileButton>
      </li>
      <li>
        <div>
          "Begin another voyage"<small>"It keeps the protocol, and erases the rest."</small>
        </div>
        <button on.click={@is_starting = true}>"New survey"</button>
      </li>
    </ul>
  </section>
  if @is_starting { <NewSurveyDialog on.close={@is_starting = false}/> }
}

view BackupButton() {
  <button
    class="primary"
    on.click={Files.download(File([json.encode(store.survey)], "{store.survey.name}.json"))}
  >
    <Icon name={icons.download}/>
    "Download a backup"
  </button>
}

action restore(file: File) {
  skip if running

  text = await Files.read_text(file)
  backup = Survey.from_backup(text else "") else {
    toasts.show(
      "That file isn't a backup from this page, or it's damaged. Nothing was changed.",
      kind: :error,
    )
    return
  }

  detail = "This erases {contents_of(store.survey)}, and opens {contents_of(backup)}."
  if await dialog.confirm(
    "Open this backup?",
    detail: detail,
    accept: "Erase and open",
    is_destructive: true,
  ) {
    store.replace_survey(backup)
    toasts.show("Opened “{backup.name}”.", kind: :success)
  }
}

pub view SaveFailure() {
  // The router's ask_before_leaving would also ask at the page's own links, which lose nothing.
  task ask_before_closing { window.on_beforeunload(event => event.prevent_default()) }

  <div class="alert danger heading" role="alert">
    <span>
      "This browser couldn't save the latest entries. Download a backup before you close the page."
    </span>
    <BackupButton/>
  </div>
}

// This takes the place of every screen, so that nothing is saved over what may yet be mended.
pub view UnreadableSurvey() {
  <div class="empty">
    <Icon name={icons.triangle_alert}/>
    <h1>"The saved survey can't be read"</h1>
    <p>
      "It may be damaged, or from a newer version of this page. Download it before you start again."
    </p>
    <div class="row">
      <button
        class="primary"
        on.click={Files.download(File([store.saved_text()], "unreadable survey.json"))}
      >
        "Download it"
      </button>
      <button class="danger" on.click={start_again()}>"Start again"</button>
    </div>
  </div>
}

action start_again() {
  skip if running

  if await dialog.confirm(
    "Erase the unreadable survey?",
    accept: "Erase it",
    is_destructive: true,
  ) {
    store.replace_survey(Survey.with_species("New survey", starting_species()))
  }
}
