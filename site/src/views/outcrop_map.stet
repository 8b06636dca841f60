// The map, with a strike-and-dip symbol for each outcrop that has a position.
import extra/zoomable { Zoomable }
import extra/zoomable/zoom { Zoom }
import ../drawing/chart { Frame }
import ../drawing/labels { labels_of }
import ../drawing/net { Point }
import ../rules/fabric { Outcrop }
import ../rules/hinge { Bend, Hinge, HingeKind, Site }
import ../rules/layer { Bearing, Layer }
import ../viewing
import ../words
import ./stereonet { Key, StrayMark }

// It suits the latest night, so that it keeps still during a replay.
live frame = chart.frame_of(viewing.positions.values())

live points = viewing.sites.map(site => @frame.plot(site.position))

live measured_that_day =
  Set.of(viewing.readings.filter(it => it.day == viewing.day).map(it => it.outcrop_key()))

pub view OutcropMap() {
  <section class="map card" aria-labelledby="map-title">
    <header>
      <h2 id="map-title">"Map"</h2>
      <p class="unplaced muted">
        if viewing.unplaced_count == 0 {
          "Every outcrop is placed."
        } else {
          "{viewing.unplaced_count.with_noun("outcrop is", "outcrops are")} unplaced."
        }
      </p>
    </header>
    if viewing.positions.is_empty() {
      <p class="empty">
        "Give an outcrop an easting and a northing, in the form or the table of outcrops, and it appears here."
      </p>
    } else {
      <figure><Sheet/><Legend/></figure>
      if viewing.picked is some(outcrop) { <Whereabouts outcrop={outcrop}/> }
    }
  </section>
}

view Sheet() {
  var seen = Zoom.new()

  live enlargement = @seen.scale

  // Finding room for the labels is slow, so it's done only when the zoom doubles or halves.
  live step = F64(2).pow(@enlargement.log2().floor())
  live seen_size = chart.symbol_size(viewing.positions.size, @step)
  live labels = labels_of(viewing.sites, @frame, @step, @seen_size)

  // The symbols are drawn smaller as the map is enlarged, so that zooming in parts them.
  live size = @seen_size / @enlargement

  // It looks again when another outcrop is picked, or the picked one is spelled another way.
  task keep_picked_in_sight {
    restart on viewing.picked?.name

    at = @frame.plot(viewing.positions.get(viewing.picked?.key else return) else return)
    @seen = chart.showing(@seen, at)
  }

  <div class="map-sheet">
    <Zoomable class="lens" label="Map" zoom={edit @seen} most={@frame.most_zoom()}>
      <svg
        class="terrain"
        viewBox="{-chart.width / 2.0} {-chart.height / 2.0} {chart.width} {chart.height}"
        role="img"
        aria-label="Map of {viewing.sites.size.with_noun("outcrop", "outcrops")}"
      >
        if viewing.axis is some(axis) {
          for i, it in viewing.hinges key i { <Gap hinge={it} trend={axis.trend}/> }
          for i, it in viewing.hinges key i {
            <HingeLine hinge={it} trend={axis.trend} enlargement={@enlargement}/>
          }
        }
        for site in viewing.sites key site.key { <Symbol site={site} size={@size}/> }
        for i, label in @labels key i {
          <text
            class.name={label.is_name}
            transform="translate({label.outcrop.x} {label.outcrop.y}) scale({1.0 / @enlargement})"
            x={label.offset.x}
            y={label.offset.y}
          >
            {label.text}
          </text>
        }
      </svg>
    </Zoomable>
    <span class="north" role="img" aria-label="North is up">"↑ N"</span>
    <ScaleBar enlargement={@enlargement}/>
  </div>
}

// A phone has no tooltips, and a crowded map has no room for names.
view Whereabouts(outcrop: Outcrop) {
  <p class="whereabouts">
    if viewing.sites.first_where(it => it.key == outcrop.key) is some(site) {
      "{outcrop.name} is at {words.coordinates(site.position)}, and its mean layer is {words.layer_angles(site.mean)}. "
    } else {
      "{outcrop.name} has no position. "
    }
    <button class="link" on.click={viewing.unpick()}>"Unpick it"</button>
  </p>
}

view ScaleBar(enlargement: F64) {
  live metres = @frame.bar_metres(enlargement)
  live share = F64(@metres) * @frame.scale * enlargement / chart.width

  <span class="scale-bar" style.width="{(@share * 100.0).round_to(2)}%">
    if @metres < 1000 { "{@metres} m" } else { "{(@metres / 1000).with_commas()} km" }
  </span>
}

fn middle_of(hinge: Hinge) -> Point {
  left = @frame.plot(viewing.positions[hinge.left.key])
  right = @frame.plot(viewing.positions[hinge.right.key])
  Point { x: (left.x + right.x) / 2.0, y: (left.y + right.y) / 2.0 }
}

// Puts the origin halfway between a hinge's two outcrops, with the trend running up from it.
fn along(hinge: Hinge, trend: Bearing) -> Text {
  middle = middle_of(hinge)
  "translate({middle.x} {middle.y}) rotate({trend})"
}

table class_of(kind: HingeKind) -> Literal {
  :known(:arch)   => "arch"
  :known(:trough) => "trough"
  :in_doubt       => "in-doubt"
}

view Gap(hinge: Hinge, trend: Bearing) {
  live width = (hinge.exact_gap() * @frame.scale).round_to(4)

  <rect
    class="gap {class_of(hinge.kind)}"
    transform={along(hinge, trend)}
    x={-@width / 2.0}
    y={-chart.reach}
    width={@width}
    height={2.0 * chart.reach}
  />
}

view HingeLine(hinge: Hinge, trend: Bearing, enlargement: F64) {
  live shift = chart.clear_spot(middle_of(hinge), trend, @points)

  <g class="hinge-line {class_of(hinge.kind)}" transform={along(hinge, trend)}>
    <line
      y1={-chart.reach}
      y2={chart.reach}
      stroke-width={1.8 / enlargement}
      stroke-dasharray={if hinge.kind == :in_doubt { some(6.0 / enlargement) } else { none }}
    />
    if hinge.kind is :known(bend) {
      <g transform="scale({1.0 / enlargement}) translate(0 {-@shift})"><Arrows bend={bend}/></g>
    }
  </g>
}

// They point down the dip: apart for an arch, and together for a trough.
view Arrows(bend: Bend) {
  match bend {
    :arch => <path class="arrows" d="M-12,0H12M-18,0l7,-4v8ZM18,0l-7,-4v8Z"/>
    :trough => <path class="arrows" d="M-18,0H-8M8,0H18M-2,0l-7,-4v8ZM2,0l7,-4v8Z"/>
  }
}

// A click picks its outcrop. With the keyboard, that's done from the table of outcrops.
view Symbol(site: Site, size: F64) {
  live at = @frame.plot(site.position)
  live is_fresh = @measured_that_day.has(site.key)
  live is_picked = viewing.picked?.key == site.key

  <g
    class="site"
    class.fresh={@is_fresh}
    class.chosen={@is_picked}
    class.faded={viewing.picked is not none and not @is_picked}
    role="presentation"
    transform="translate({@at.x} {@at.y}) scale({size / 10.0})"
    on.click={if @is_picked { viewing.unpick() } else { viewing.pick(site.key) }}
    data-tip="{site.name}, {words.coordinates(site.position)}: {words.layer_angles(site.mean)}"
  >
    <circle class="spot" r="10"/>
    <Strike mean={site.mean}/>
    if site.is_stray { <StrayMark scale={1.1}/> }
  </g>
}

// A line along the strike, with a tick down the dip. A vertical layer's tick goes both ways, and a
// level one is a cross in a ring.
view Strike(mean: Layer) {
  match mean.dip {
    0 => <path class="strike level" d="M-6,0H6M0,-6V6A6,6 0 0 1 0,-6A6,6 0 0 1 0,6"/>
    90 => <path class="strike vertical" d="M-10,0H10M0,-4V4" transform="rotate({mean.direction})"/>
    else => <path class="strike" d="M-10,0H10M0,0V-6" transform="rotate({mean.direction})"/>
  }
}

view Legend() {
  <figcaption>
    <Key label="Strike and dip"><Strike mean={Layer { dip: 45, direction: 135 }}/></Key>
    if viewing.sites.any(it => it.mean.dip == 0) {
      <Key label="Level"><Strike mean={Layer { dip: 0, direction: 0 }}/></Key>
    }
    if viewing.sites.any(it => it.mean.dip == 90) {
      <Key label="Vertical"><Strike mean={Layer { dip: 90, direction: 135 }}/></Key>
    }
    if viewing.day is some(day) {
      <Key label={words.short_date(day)}><g class="fresh"><circle class="spot" r="8"/></g></Key>
    }
    if viewing.sites.any(it => it.is_stray) { <Key label="Stray"><StrayMark scale={0.65}/></Key> }
    for bend in Bend.all {
      if viewing.hinges.any(it => it.kind == :known(bend)) {
        <Key label={words.a_bend(bend)}>
          <g class="hinge-line {bend.name}" transform="scale(0.55)">
            <line y1="-18" y2="18" stroke-width="2.5"/>
            <Arrows bend={bend}/>
          </g>
        </Key>
      }
    }
    if viewing.has_hinge_in_doubt {
      <Key label="A hinge, kind in doubt">
        <line class="hinge-line in-doubt" y1="-10" y2="10" stroke-width="1.5" stroke-dasharray="4"/>
      </Key>
    }
  </figcaption>
}
