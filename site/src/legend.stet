// Shows a newcomer what to look for.
import math { tau }
import ./vector { Vector }

pub view Legend() {
  <div class="aside">
    <div class="legend">
      <figure class="five"><Star count={5}/><figcaption>"Tap it"</figcaption></figure>
      <figure class="six"><Star count={6}/><figcaption>"Leave it"</figcaption></figure>
      <figure class="seven"><Star count={7}/><figcaption>"Tap it"</figcaption></figure>
    </div>
    <p>
      "Count the bright tips round a spike. Each flaw is a five beside a seven, and either will do. "
      "The small spikes at the rim count as neighbors, but are never flaws."
    </p>
    <p>
      <b class="chalk">"Chalk"</b>
      " is for notes. While it's on, a tap marks a spike and a drag joins two. A right click always marks. "
      <b>"Broad"</b> " ticks a spike and the six nearest. "
      <b>"Undo"</b> " takes back a change, and " <b>"Wipe"</b> " clears it all."
    </p>
    <p class="keys">
      "Arrows move the light, and Enter taps. C is Chalk, B Broad and Z Undo. L on two spikes joins them."
    </p>
  </div>
}

view Star(count: Int) {
  <svg viewBox="-32 -32 64 64" role="img" aria-label="A spike with {count} neighbors">
    for i in 0..count {
      end = Vector.at_angle((F64(i) / F64(count) - 0.25) * tau) * 27.0
      <line x2={end.x} y2={end.y}/>
      <circle cx={end.x} cy={end.y} r="3.2"/>
    }
    <circle r="10.5"/>
    <text y="5.4">"{count}"</text>
  </svg>
}
