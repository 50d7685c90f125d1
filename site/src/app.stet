import icons { Icon }
import widgets/toasts
import widgets/tooltips
import ./state/store
import ./views/haul_screen { HaulScreen }
import ./views/new_survey { ExampleNotice }

view Page() {
  <div class="shell">
    <header class="dark">
      <span class="brand"><Icon name={icons.fish}/>"Catch Sampling Sheet"</span>
      <span>{store.survey.name}</span>
    </header>
    <main>
      <ExampleNotice/>
      <HaulScreen/>
    </main>
  </div>
  <toasts.ToastList/>
  <tooltips.Tooltips/>
}
