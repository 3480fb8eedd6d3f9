// The design's own settings: its range, name and scale, and how many layers each part has.
import widgets/range_slider { Range }
import ../rules/airframe { CellSize, Part }
import ../rules/design { Margin, least_margin, most_margin }
import ../rules/layer { Plies }
import ../workshop

live margin = workshop.glider.margin

pub view RangeChoice() {
  var thumbs = Range { low: @margin.low, high: @margin.high }

  // An interrupted slide reports no change, so this gives it up. A touch can go on sliding after
  // its pointer has been canceled, so both are heard.
  fn show_margin() { @thumbs = Range { low: @margin.low, high: @margin.high } }

  // The margin also changes at an Undo, or when another glider is opened.
  task follow {
    restart on @margin

    show_margin()
  }

  // A thumb that's let go where it began reports no change, though the other's may have kept it
  // somewhere else meanwhile. So the end of a touch calls this too.
  fn keep() {
    // The thumbs can meet, but no builder could hit a range of no width.
    low = min(@thumbs.low, most_margin - 1)
    high = max(@thumbs.high, low + 1)
    @thumbs = Range { low, high }
    workshop.change_ending_gesture(it => it.margin = Margin { low, high })
  }

  <section>
    <h2 class="caption">"Your range: {@thumbs.low}% to {@thumbs.high}% margin"</h2>
    <range_slider.Slider
      aria-label="Stability margin"
      low_label="Least margin"
      high_label="Most margin"
      min={least_margin}
      max={most_margin}
      value={edit @thumbs}
      on.pointerdown={workshop.finish_typing()}
      on.change={keep()}
      on.touchend={keep()}
      on.pointercancel={show_margin()}
      on.touchcancel={show_margin()}
    />
    <p class="ends"><span>"Lively"</span><span>"Steady"</span></p>
  </section>
}

pub view BuildSettings() {
  frame = workshop.glider.airframe

  <section>
    <h2 class="caption">"Build"</h2>
    <label>
      "Name"
      <input
        id="glider-name"
        maxlength="40"
        placeholder="My glider"
        value={workshop.glider.name}
        on.change={rename(value)}
      />
    </label>
    <label>
      "Cell size"
      <select value={frame.cell_mm} on.change={set_cell_size(value)}>
        for size in 5..=20 { <option value="{size}">"{size} mm"</option> }
      </select>
    </label>
    for part in Part.all {
      <label>
        "{part.label} layers"
        <select value={frame.layer(part).plies} on.change={set_plies(part, value)}>
          for plies in 1..=6 { <option value="{plies}">"{plies}"</option> }
        </select>
      </label>
    }
  </section>
}

fn rename(name: Str) { workshop.change_sparing_gesture(it => it.name = name) }

fn set_cell_size(size: CellSize) {
  workshop.change_ending_gesture(it => it.airframe.cell_mm = size)
}

fn set_plies(part: Part, plies: Plies) {
  workshop.change_ending_gesture(it => it.airframe.layer(part).plies = plies)
}
