// A sketch of rock that would give these readings, which can be turned round.
import ../drawing/camera { Camera }
import ../drawing/slab { Slab }
import ../rules/hinge { Bend }
import ../rules/vector { Vector, pole_of, toward }
import ../rules/verdict { Verdict }
import ../viewing
import ../words

pub view Sketch() {
  var is_arch = true

  live known: Bend? = if viewing.hinges is [only] and only.kind is :known(bend) {
    bend
  } else {
    none
  }

  live rock: Slab? = match viewing.answer {
    :fold(axis) => slab.folded(
      axis.direction,
      viewing.readings.map(it => pole_of(it.layer)),
      if @known is some(bend) { bend == :arch } else { @is_arch },
      is_upright: viewing.hinges.size == 1,
    )
    :cluster(mean) => slab.tilted(mean.direction)
    else => none
  }

  shown = @rock else return

  <figure class="sketch">
    <Turntable rock={shown} key="rock"/>
    <figcaption>
      if @known is some(bend) {
        <p>"{words.a_bend(bend)}, as the map shows."</p>
      } else if viewing.answer is :fold(_) {
        <div class="segmented" role="group" aria-label="Draw it as">
          <button class="small" aria-pressed={@is_arch} on.click={@is_arch = true}>"Arch"</button>
          <button class="small" aria-pressed={not @is_arch} on.click={@is_arch = false}>
            "Trough"
          </button>
        </div>
        if viewing.hinges.is_empty() {
          <p>"Both fit the dips. Only your map can tell which it is."</p>
        } else if viewing.has_hinge_in_doubt {
          <p>"Both fit the dips, and the map has a hinge in doubt."</p>
        } else {
          <p>"Both fit the dips, and the map has both."</p>
        }
      } else {
        <p>"Rock that would give these dips."</p>
      }
      <p>"Drag to turn it."</p>
    </figcaption>
  </figure>
}

view Turntable(rock: Slab) {
  var turned = 0.0
  var is_held = false

  // The view suits the latest night, so that it keeps still during a replay.
  live camera = Camera {
    heading: best_heading(viewing.all_nights.last()?.verdict else :too_few) + @turned,
  }

  <svg
    viewBox="-140 -85 280 185"
    role="img"
    tabindex="0"
    aria-label="A sketch of the rock. The left and right arrows turn it."
    on.pointerdown={@is_held = event.button == 0}
    on.pointermove={if @is_held { @turned += event.dx * 0.7 }}
    on.pointerup={@is_held = false}
    on.pointercancel={@is_held = false}
    on.keydown.left={@turned -= 15.0}
    on.keydown.right={@turned += 15.0}
  >
    <Compass camera={@camera}/>
    for i, face in @camera.polygons(rock) key i {
      <polygon
        class="face bed-{face.bed}"
        points={face.points}
        style.--light={face.light.round_to(2)}
      />
    }
    if viewing.answer is :fold(_) {
      from = @camera.see(rock.hinge(-1.3))
      to = @camera.see(rock.hinge(1.3))
      <line class="hinge" x1={from.x} y1={from.y} x2={to.x} y2={to.y}/>
    }
  </svg>
}

// A level ring under the rock.
view Compass(camera: Camera) {
  live ring = List.filled_by(60, step => camera.see(on_ground(F64(step) * 6.0, 1.7)).pair())

  <polygon class="floor" points={@ring.join(" ")}/>
  for i, letter in ["N", "E", "S", "W"] key i {
    at = camera.see(on_ground(F64(i) * 90.0, 2.0))
    <text x={at.x.round()} y={at.y.round()}>{letter}</text>
  }
}

fn on_ground(bearing: F64, distance: F64) -> Vector {
  Vector { ..toward(bearing, 0.0).times(distance), down: 0.65 }
}

// A way to look that shows both the top of the rock and its cut end.
fn best_heading(answer: Verdict) -> F64 {
  line = (answer.estimate() else return 20.0).direction.as_line()
  if answer is :cluster(_) { return F64(line.trend) + 55.0 }
  F64(line.trend) + (if line.plunge < 35 { 150.0 } else { 30.0 })
}
