// The dialog that explains the illusion, and lists the keys.
import widgets/dialog
import widgets/shortcuts

import ./arcs { Arc }
import ./candle
import ./commands
import ./geometry { Point }
import ./light { max_bearing }
import ./sampling { Sample }

pub view HelpDialog(on.close) {
  <dialog.Dialog class="help" aria-label="How it works" on.close={on.close()}>
    <header class="row">
      <h2>"How it works"</h2>
      <button class="end" on.click={on.close()}>"Close"</button>
    </header>
    <p>
      "A curved scratch catches the light at just one point, where it runs square to the candle. As "
      "the candle moves, that glint slides along the scratch, and the larger the circle, the farther "
      "it slides. Your eye reads that as depth."
    </p>
    <div class="figures">
      <Figure depth={-380}>
        "On top of a circle, it follows the candle and seems to lie below."
      </Figure>
      <Figure depth={-140}>"On a small circle, it hardly moves and seems near the surface."</Figure>
      <Figure depth={380}>"At the bottom, it goes the other way and seems to float above."</Figure>
    </div>
    <p>
      "Each point of your drawing gets one such arc. Where a nearer solid shape would pass in front "
      "of the point, that part of its arc is left unscratched. Where there are too many arcs, plain "
      "points are dropped before corners."
    </p>
    <p>
      "Favor is for the stroke that matters. Where the plate is crowded, the other strokes thin out "
      "first, even if they're nearer, though their corners still come before its plain points. It "
      "makes no more room, and a nearer solid hides the stroke as before."
    </p>
    <p>
      "Depth steps are for scratching by hand. They round each point's depth to the nearest 2 mm or "
      "5 mm, so that each sheet of the template needs just one setting of the compass. A point that "
      "goes to zero becomes a tiny nick. The plate shows what that does to the figure. Your drawing "
      "doesn't change, and nor does what's in front of what, so Exact brings it all back."
    </p>
    <h3>"Keys"</h3>
    <shortcuts.Sheet class="keys" commands={commands.all}/>
  </dialog.Dialog>
}

// One scratch, with its compass arm and its glint, lit by the page's own candle.
view Figure(depth: Int, children: view()) {
  live arc = Arc(Sample { at: Point { x: 400, y: 300 + depth / 2 }, depth }, [])
  live start = @arc.place_at(F64(-max_bearing))
  live end = @arc.place_at(F64(max_bearing))
  live glint = @arc.place_at(candle.bearing)

  <figure>
    <svg viewBox="0 40 800 520" aria-hidden="true">
      <path
        class="scratch"
        d="M {@start.x} {@start.y} A {depth.abs()} {depth.abs()} 0 0 1 {@end.x} {@end.y}"
      />
      <path class="arm" d="M 400 {@arc.center_y()} L {@glint.x} {@glint.y}"/>
      <circle class="needle" cx="400" cy={@arc.center_y()} r="8"/>
      <circle class="glint" cx={@glint.x} cy={@glint.y} r="15"/>
    </svg>
    <figcaption>children()</figcaption>
  </figure>
}
