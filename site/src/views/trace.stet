// The day-by-day trace, which has a column for each day in the field.
import icons { Icon }
import ../drawing/lanes { Mark }
import ../rules/day_alone { DayAlone }
import ../rules/season { Effect, Night, effect_of }
import ../rules/verdict { Kind }
import ../viewing
import ../words

// A column's width in pixels, once there are too many to fit.
const column_width = 54

pub view Trace() {
  live verdicts = viewing.all_nights.map(night => night.verdict)
  live marks = lanes.marks(@verdicts)
  live follows_axis = lanes.kind_to_follow(@verdicts) == :fold

  // The trace scrolls from its right end, so going back in time is a negative offset.
  task keep_replay_in_sight {
    run while viewing.replay.running
    restart on viewing.day

    nights_to_come = viewing.all_nights.size - viewing.nights.size
    Window.scroll("trace-scroller", (1 - nights_to_come) * column_width, 0)
  }

  <section class="trace card" aria-labelledby="trace-title">
    <header>
      <h2 id="trace-title">"Day by day"</h2>
      <p class="muted">"The answer as it stood each night. Pick a day to go back to it."</p>
    </header>
    <div id="trace-scroller" class="scroller" style.--column="{column_width}px">
      <div class="days">
        <div class="headings" aria-hidden="true">
          <span>"Night"</span>
          <span>"Verdict"</span>
          <span>
            if @follows_axis { "Axis trend" } else { "Dip direction" }
          </span>
          <span>
            if @follows_axis { "Axis plunge" } else { "Mean dip" }
          </span>
          <span>"Moved by"</span>
          <span>"That day alone"</span>
          <span>"New outcrops"</span>
        </div>
        for i, night in viewing.all_nights {
          <Day
            night={night}
            effect={effect_of(viewing.all_nights, i)}
            mark={@marks[i]}
            next={@marks.get(i + 1) else none}
            alone={viewing.all_days_alone[i]}
          />
        }
      </div>
    </div>
  </section>
}

view Day(night: Night, effect: Effect, mark: Mark?, next: Mark?, alone: DayAlone?) {
  <button
    class="day plain kind-{night.verdict.kind().name}"
    class.to-come={viewing.day is some(shown) and night.day > shown}
    aria-pressed={night.day == viewing.day}
    on.click={viewing.go_to(night.day)}
  >
    <span class="date">{words.short_date(night.day)}</span>
    <span class="ribbon">{short_title(night.verdict.kind())}</span>
    if mark is some(here) {
      <Lane
        class="bearing"
        label={words.bearing(here.angles.bearing)}
        level={here.bearing_height}
        next={next?.bearing_height}
      />
      <Lane
        class="slope"
        label="{here.angles.slope}°"
        level={here.slope_height}
        next={next?.slope_height}
      />
    }
    <Movement effect={effect}/>
    if alone is some(found) { <Alone found={found}/> } else { <span class="alone">"–"</span> }
    <span class="ground">
      if night.new_outcrops == 0 { "none" } else { "+{night.new_outcrops}" }
    </span>
    if not night.fits { <span class="no-fit">"doesn't fit"</span> }
  </button>
}

// One night's point on a line, and the stretch of line from there to the next column.
view Lane(label: Str, level: F64, next: F64?, ...svg) {
  <svg ...>
    if next is some(onward) {
      <line x1="50%" y1={lane_y(level)} x2="150%" y2={lane_y(onward)}/>
    }
    <circle cx="50%" cy={lane_y(level)} r="3.5"/>
    <text x="50%" y={lane_y(level) - 8.0}>{label}</text>
  </svg>
}

fn lane_y(level: F64) -> F64 { (46.0 - 26.0 * level).round_to(1) }

view Movement(effect: Effect) {
  <span class="movement" class.upset={effect is :upset(_) | :overturned}>
    match effect {
      :no_answer | :first_answer => "–"
      :overturned => "new verdict"
      :upset(degrees) | :shifted(degrees) | :steady(degrees) => {
        "{degrees.to_fixed(1)}°"
        <span class="bar" style.height="{min(1.0 + degrees * 2.0, 26.0)}px"></span>
      }
    }
  </span>
}

view Alone(found: DayAlone) {
  <span class="alone tile" class.far={found.is_far_off()}>
    <span>{words.line_angles(found.axis.as_line())}</span>
    if found.degrees_off is some(degrees) { <span class="off">"{degrees}° off"</span> }
    if found.is_far_off() {
      <span class="sign" role="img" aria-label="Warning"><Icon name={icons.triangle_alert}/></span>
    }
  </span>
}

table short_title(kind: Kind) -> Str {
  :too_few => "Too few"
  :cluster => "Cluster"
  :fold    => "Fold"
  :scatter => "Unclear"
}
