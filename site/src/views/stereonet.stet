// The circular plot, with a point for each reading.
import ../drawing/net
import ../logging
import ../rules/layer { Layer }
import ../rules/reading { Reading }
import ../rules/vector { pole_of }
import ../rules/verdict { Estimate }
import ../viewing
import ../words

// Stet follows each entry of a Map by itself only if its keys are plain text. Without this, a
// change at one outcrop would have every dot drawn again.
live outcrops_by_text = Map.of(viewing.outcrops.values(), it => (Text(it.key), it))

pub view Stereonet() {
  <figure>
    <svg
      class="net"
      viewBox="-230 -230 460 460"
      role="img"
      aria-label="Plot of {viewing.readings.size.with_noun("reading", "readings")}"
    >
      <Paper/>
      for i, measured in (viewing.picked?.layers else []) key i {
        <path class="layer" d={net.great_circle(pole_of(measured))}/>
      }
      for i, taken in viewing.readings key i { <Dot taken={taken}/> }
      <Strays/>
      <PickedRings/>
      if viewing.answer is :fold(axis) {
        arc = net.great_circle(axis.direction)
        <path class="halo" d={arc}/>
        <path class="arc" d={arc}/>
      }
      if viewing.own_axis is some(axis) {
        at = net.plot(net.axis_to_mark(axis))
        <g class="own-axis" transform="translate({at.x} {at.y})"><OwnAxisMark/></g>
      }
      if viewing.answer.estimate() is some(estimate) { <Answer estimate={estimate}/> }
      if logging.pending is some(pending) { <Pending layer={pending}/> }
    </svg>
    <Legend/>
    if viewing.picked is some(outcrop) {
      <p class="picked">
        "The thin curves are the layers at {outcrop.name}. "
        <button class="link" on.click={viewing.unpick()}>"Show all"</button>
      </p>
    }
  </figure>
}

view Paper() {
  <circle class="paper" r={net.radius}/>
  <path class="ruling" d={net.grid()}/>
  for degrees in 0..360 by 10 {
    <line
      class="tick"
      y1="-200"
      y2={if degrees % 30 == 0 { -207 } else { -204 }}
      transform="rotate({degrees})"
    />
  }
  for i, label in ["N", "030", "060", "E", "120", "150", "S", "210", "240", "W", "300", "330"]
      key i {
    rim = net.plot(vector.toward(F64(i) * 30.0, 0.0))
    <text class.cardinal={i % 3 == 0} x={rim.x * 1.1} y={rim.y * 1.1}>{label}</text>
  }
}

// A click picks its outcrop. With the keyboard, that's done from the table of outcrops.
view Dot(taken: Reading) {
  live at = net.plot(pole_of(taken.layer))
  live key = taken.outcrop_key()

  outcrop = @outcrops_by_text.get(Str(@key)) else return
  is_picked = viewing.picked?.key == outcrop.key

  <circle
    class="dot"
    class.fresh={taken.day == viewing.day}
    class.faded={viewing.picked is not none and not is_picked}
    role="presentation"
    on.click={if is_picked { viewing.unpick() } else { viewing.pick(outcrop.key) }}
    cx={@at.x}
    cy={@at.y}
    r={net.dot_radius(outcrop.layers.size)}
    data-tip="{outcrop.name}, {words.short_date(taken.day)}: {words.layer_angles(taken.layer)}"
  />
}

// In a crowd, the picked points may be under any number of faded ones.
view PickedRings() {
  <g>
    for i, measured in (viewing.picked?.layers else []) key i {
      at = net.plot(pole_of(measured))
      <circle
        class="ring"
        cx={at.x}
        cy={at.y}
        r={net.dot_radius(viewing.picked?.layers.size else 1) + 1.5}
      />
    }
  </g>
}

// Every point of a stray is marked, since it's the outcrop that strays.
view Strays() {
  for key in viewing.strays {
    for i, measured in (viewing.outcrops.get(key)?.layers else []) key i {
      at = net.plot(pole_of(measured))
      <g transform="translate({at.x} {at.y})"><StrayMark/></g>
    }
  }
}

pub view StrayMark(scale: F64 = 1.0) {
  <path class="stray" d="M0,-15L13,8H-13Z" transform="scale({scale})"/>
}

// Where the reading that's being typed will land.
view Pending(layer: Layer) {
  live at = net.plot(pole_of(layer))

  <g class="pending">
    <line x2={@at.x} y2={@at.y}/>
    <circle cx={@at.x} cy={@at.y} r="10"/>
  </g>
}

// The fold's axis or the cluster's mean, with its margin and where it was on earlier nights.
view Answer(estimate: Estimate) {
  live kind = viewing.answer.kind()
  live trail = viewing.nights
    .filter(night => night.verdict.kind() == @kind)
    .filter_map(night => net.line_to_mark(night.verdict))

  at = net.plot(net.line_to_mark(viewing.answer) else return)

  <g class="answer kind-{@kind.name}">
    ring = net.ring(estimate.direction, estimate.margin)
    <path class="halo" d={ring}/>
    <path class="margin" d={ring}/>
    <path class="trail" d={net.path(@trail)}/>
    for i, earlier in @trail.map(net.plot) key i {
      <circle class="earlier" cx={earlier.x} cy={earlier.y} r="2"/>
    }
    <g class="marker" transform="translate({at.x} {at.y})"><Marker is_axis={@kind == :fold}/></g>
  </g>
}

view Marker(is_axis: Bool) {
  if is_axis {
    <path class="axis" d="M0,-8L8,0L0,8L-8,0Z"/>
  } else {
    <path class="halo" d="M0,-9V9M-9,0H9"/>
    <path class="mean" d="M0,-9V9M-9,0H9"/>
  }
}

// It's open, and wider than the night's axis, so that both show where they agree.
view OwnAxisMark(scale: F64 = 1.0) {
  <path class="frame" d="M-14,-14H14V14H-14ZM-11,-11V11H11V-11Z" transform="scale({scale})"/>
}

view Legend() {
  live kind = viewing.answer.kind()

  <figcaption class="kind-{@kind.name}">
    if viewing.day is some(day) {
      <Key label={words.short_date(day)}><circle class="dot fresh" r="6"/></Key>
      <Key label="Earlier"><circle class="dot" r="6"/></Key>
    }
    if viewing.answer.estimate() is not none {
      <Key label={if @kind == :fold { "Axis" } else { "Mean" }}>
        <Marker is_axis={@kind == :fold}/>
      </Key>
      <Key label="95% margin"><circle class="margin" r="8"/></Key>
    }
    if @kind == :fold {
      <Key label="Best arc"><path class="arc" d="M-9,6Q-3,-6 9,-6"/></Key>
    }
    if viewing.own_axis is not none {
      <Key label="That day alone"><OwnAxisMark scale={0.65}/></Key>
    }
    if not viewing.strays.is_empty() { <Key label="Stray"><StrayMark scale={0.65}/></Key> }
  </figcaption>
}

pub view Key(label: Str, children: view()) {
  <span class="key"><svg viewBox="-10 -10 20 20" aria-hidden="true">children()</svg>{label}</span>
}
