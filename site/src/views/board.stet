// A drawing of the measuring board. Its fish has the length that's typed, and grows fat or thin
// with the weight, so that a slip can be seen before it's entered.
import ../rules/species { Species }
import ../rules/units { Length, Weight }
import ./axis { Axis }

// These are in the drawing's own units. The ruler starts at the headboard.
const headboard = 14.0
const ruler_length = 570.0
const midline = 58.0

// The fish is drawn 100 long and 34 deep, and would leave the board if it were scaled by more.
const most_depth_scale = 3.2

pub view Board(species: Species, length: Length?, weight: Weight?) {
  centimeters = length.map(it => F64(it)) else 0.0
  ruler = Axis.covering(0.0, max(F64(species.longest) * 0.66, centimeters), 12)

  <svg class="board" viewBox="0 0 600 146" aria-hidden="true">
    <rect class="plank" width="600" height="146" rx="10"/>
    <rect class="headboard" width={headboard} height="146" rx="4"/>
    for index, tick in ruler.ticks() if tick > 0.0 key index {
      <text x={place_on(ruler, tick)} y="128">{tick.to_fixed(0)}</text>
      for fifth in 0..5 {
        x = place_on(ruler, tick - ruler.step * F64(fifth) / 5.0)
        <line x1={x} x2={x} y1={if fifth == 0 { 133 } else { 139 }} y2="146"/>
      }
    }
    if length is not none {
      tail = place_on(ruler, centimeters)
      scale = (tail - headboard) / 100.0
      depth_scale = min(scale * girth(species, centimeters, weight), most_depth_scale)
      <line class="reading" x1={tail} x2={tail} y1="0" y2="146"/>
      <g
        class="fish"
        transform="translate({headboard} {midline}) scale({scale.to_fixed(2)} {depth_scale.to_fixed(2)})"
      >
        <FishShape/>
      </g>
    }
  </svg>
}

fn place_on(ruler: Axis, centimeters: F64) -> F64 {
  headboard + ruler_length * ruler.percent(centimeters) / 100.0
}

// At one length, a fish's weight goes with the square of its depth.
fn girth(species: Species, centimeters: F64, weight: Weight?) -> F64 {
  grams = weight else return 1.0
  (F64(grams) / species.typical_grams(centimeters)).sqrt().clamp(0.4, 2.5)
}

view FishShape() {
  <path
    class="fin"
    d="M26-9Q29-19 33-17Q37-14 41-10ZM43-9Q45-16 50-14Q57-12 63-7ZM65-6Q67-12 71-10Q77-8 81-3ZM44 9Q47 16 53 13Q59 11 63 6ZM66 5Q68 11 72 9Q77 7 81 3ZM85-2.5Q93-5 100-10Q97 0 100 10Q93 5 85 2.5ZM22 9L29 16L28 9Z"
  />
  <path class="belly" d="M0 0Q9-10 30-11.5Q55-11 88-2.6L88 2.6Q55 11 32 11.5Q10 10 0 1Z"/>
  <path class="back" d="M0 0Q9-10 30-11.5Q55-11 88-2.6L88 0Q60 1 40-2Q18-4 0 0Z"/>
  <path class="detail" d="M20-6Q25 1 18 8M0.5 1.2L7 3M22-5Q42-7 56-2T88 0"/>
  <path class="fin" d="M25 2Q34 0 39 4Q32 7 25 4Z"/>
  <circle class="eye" cx="9" cy="-2.5" r="2.2"/>
  <circle cx="8.8" cy="-2.5" r="1.2" fill="#14222b"/>
}
