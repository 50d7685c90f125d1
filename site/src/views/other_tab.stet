import icons { Icon }
import ../state/turn
import ./parts { Problem }

// This takes the place of the whole page.
pub view OtherTabNotice() {
  <main class="empty">
    <Icon name={icons.app_window}/>
    <h1>"The survey is open in another tab"</h1>
    <p>"Only one tab at a time works on it, so that no fish is lost."</p>
    <button class="primary" on.click={turn.ask_to_work_here()}>"Work here"</button>
    if turn.turn == :still_anothers {
      <Problem message="Close the other tab first, and then try again."/>
    }
  </main>
}
