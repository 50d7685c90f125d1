import browser
import icons { Icon }
import ../rules/reports { Report }
import ../state/store
import ./backup { SurveyPanel }

pub view FilesScreen() {
  <hgroup>
    <h1>"Files"</h1>
    <p>"The survey is saved only in this browser."</p>
  </hgroup>
  <div class="side-by-side">
    <section class="panel">
      <h2>"Spreadsheets"</h2>
      <ul class="list">
        for report in Report.all {
          <li>
            <div>{report.label}<small>{report.about}</small></div>
            <button aria-label="Download {report.name}" on.click={download(report)}>
              <Icon name={icons.download}/>"CSV"
            </button>
          </li>
        }
      </ul>
    </section>
    <SurveyPanel/>
  </div>
}

fn download(report: Report) {
  Files.download(File([report.to_csv(store.survey)], "{store.survey.name} {report.name}.csv"))
}
