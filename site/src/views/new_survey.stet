import ../rules/example { example_name }
import ../rules/survey { Survey, SurveyName }
import ../state/store
import ./parts { FormDialog }

pub view ExampleNotice() {
  var is_starting = false

  if store.survey.name == example_name {
    <p class="example-notice screen-only">
      "This survey is made up. Try a haddock of 47 cm and 980 g, and then one of 30 cm and 2600 g. "
      <button class="link" on.click={@is_starting = true}>"Start your own survey"</button>
    </p>
  }
  if @is_starting { <NewSurveyDialog on.close={@is_starting = false}/> }
}

pub view NewSurveyDialog(on.close) {
  fn start(name: SurveyName) {
    store.start_new_survey(name)
    on.close()
  }

  <FormDialog title="Start a new survey" on.close={on.close()}>
    <form on.submit={start(form)}>
      <label>"Survey name" <input name="name" autocomplete="off" autofocus/></label>
      <p class="alert warning">
        "This erases {contents_of(store.survey)}. The species and their targets are kept."
      </p>
      <footer>
        <button class="danger">"Erase and start"</button>
        <button type="button" on.click={on.close()}>"Cancel"</button>
      </footer>
    </form>
  </FormDialog>
}

pub fn contents_of(survey: Survey) -> Text {
  "“{survey.name}”, with its {survey.hauls.size.with_noun("haul", "hauls")} and {survey.log.all.size} fish"
}
