import icons { Icon }
import ./views/haul_screen { HaulScreen }

view Page() {
  <div class="shell">
    <header class="dark">
      <span class="brand"><Icon name={icons.fish}/>"Catch Sampling Sheet"</span>
    </header>
    <main><HaulScreen/></main>
  </div>
}
