import icons { Icon }
import widgets/toasts
import ./state/store
import ./views/haul_screen { HaulScreen }

view Page() {
  <div class="shell">
    <header class="dark">
      <span class="brand"><Icon name={icons.fish}/>"Catch Sampling Sheet"</span>
      <span>{store.survey.name}</span>
    </header>
    <main><HaulScreen/></main>
  </div>
  <toasts.ToastList/>
}
