import locale
import ./axis { Axis }

// A chart's frame. Its children are placed in percentages from the top left, so it fits any width
// without its text shrinking.
pub view Plot(label: Str, x: Axis, x_title: Str, y: Axis, y_title: Str, children: view()) {
  <div class="plot">
    <small>{y_title}</small>
    <div class="area">
      <svg role="img" aria-label={label}>
        for index, tick in y.ticks() key index {
          top = 100.0 - y.percent(tick)
          <line x1="0" x2="100%" y1="{top}%" y2="{top}%"/>
          <text class="y-tick" x="-8" y="{top}%">{locale.compact(tick)}</text>
        }
        for index, tick in x.ticks() key index {
          <text class="x-tick" x="{x.percent(tick)}%" y="100%" dy="18">{locale.number(tick)}</text>
        }
        children()
      </svg>
    </div>
    <small class="x-title">{x_title}</small>
  </div>
}
