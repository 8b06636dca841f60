import random
import ./layer { turn }
import ./names { key_of }
import ./vector { Vector, toward }

const north = Line { plunge: 0, trend: 0 }

fn site(name: Str, easting: Int, northing: Int, dip: Int, direction: Int) -> Site {
  Site {
    key: key_of(name),
    name,
    position: Position { easting, northing },
    mean: Layer { dip, direction },
    is_stray: false,
  }
}

fn glen() -> List<Site> {
  [
    site("A", 0, 0, 40, 270), site("B", 100, 50, 40, 270), site("C", 300, 0, 40, 90),
    site("D", 400, 50, 40, 90),
  ]
}

fn name_of(kind: HingeKind) -> Text {
  if kind is :known(bend) { bend.name } else { "either" }
}

fn found(axis: Line, sites: [Site], margin: Int = 0) -> Text {
  hinges_of(axis, margin, sites)
    .map(it => "{name_of(it.kind)} {it.left.name} {it.right.name} {it.gap()}")
    .join(", ")
}

// One site every 10 m from west to east, which dips west for a "<" and east for a ">".
fn traverse(dips: Str) -> List<Site> {
  List.filled_by(dips.size, i => site("{i}", i * 10, 0, 40, if dips[i] == '<' { 270 } else { 90 }))
}

expect found(north, glen()) == "arch B C 200"
expect found(Line { plunge: 59, trend: 180 }, glen()) == "arch C B 200"
expect found(Line { plunge: 60, trend: 0 }, glen()) == ""
expect found(north, traverse(">><<")) == "trough 1 2 10"
expect found(north, traverse("<<>><<")) == "arch 1 2 10, trough 3 4 10"
expect found(north, traverse(each("", "<<>", "<<><<", "<><>", "<><<><"))) == ""

// Lone ones are left out all at once, so those on either side of one don't then make a pair.
expect found(north, traverse("<<><>><")) == "arch 1 4 30"
expect found(north, traverse("<<><><<")) == ""

test "a site counts if it dips 10° to 80° across the trend, to the nearest degree" {
  (dip, direction, counts) = each(
    (10, 90, true),
    (80, 90, true),
    (9, 90, false),
    (81, 90, false),
    (0, 0, false),
    (90, 90, false),
    (90, 270, false),
    (90, 0, false),
    (90, 180, false),
    (89, 180, false),
    (45, 10, true),
    (45, 9, false),
    (81, 70, true),
    (81, 72, false),
  )
  expect found(north, glen() + [site("G", 200, 0, dip, direction)])
    == if counts { "arch B G 100" } else { "arch B C 200" }
}

test "a stray is left out" {
  stray = Site { ..site("G", 200, 0, 40, 90), is_stray: true }
  expect found(north, glen() + [stray]) == "arch B C 200"
}

test "opposite dips that are under a metre across are both left out" {
  (easting, expected) = each((300, ""), (299, "arch G C 1"), (298, "arch G C 2"))
  expect found(north, glen() + [site("G", easting, 900, 40, 270)]) == expected
}

test "the gap is measured square to the trend" {
  sites = [
    site("A", 0, 600, 40, 340), site("B", 500, 800, 40, 340), site("C", 300, 200, 40, 110),
    site("D", 900, 500, 40, 110), site("E", 400, 500, 20, 45),
  ]
  expect found(Line { plunge: 20, trend: 45 }, sites) == "arch B C 283"
}

test "a hinge is found across the whole of the grid" {
  far = 99_999_999
  sites = [-far, 1 - far, far - 1, far].map(
    at => site("{at}", at, -at, 40, if at < 0 { 270 } else { 90 })
  )
  expect hinges_of(north, 0, sites).map(it => it.gap()) == [199_999_996]
}

// It's a traverse in which one site has been moved north.
fn with_one_moved(dips: Str, moved: Int, northing: Int) -> List<Site> {
  var sites = traverse(dips)
  sites[moved].position.northing = northing
  sites
}

// The sides' averages are 20 m apart across the trend, and 20 m along it.
expect found(north, with_one_moved("<<>>", 0, each(40, -40)), margin: 45) == "either 1 2 10"
expect found(north, with_one_moved("<<>>", 0, each(40, -40)), margin: 44) == "arch 1 2 10"

// A slump isn't part of a side, and doesn't end one. The next hinge does.
expect found(north, with_one_moved("<<><<>>", 2, 9000), margin: 5) == "arch 4 5 10"
expect found(north, with_one_moved("<<><<>>", 0, 9000), margin: 5) == "either 4 5 10"
expect found(north, with_one_moved("<<>><<", 0, 9000), margin: 5) == "either 1 2 10, trough 3 4 10"

expect lack_of(Line { plunge: 60, trend: 0 }, []) == :too_steep
expect lack_of(north, []) == :no_positions
expect lack_of(north, traverse("<<<>")) == :too_few(3, 1)
expect lack_of(north, glen() + [site("G", 300, 900, 40, 270)]) == :too_close
expect lack_of(north, traverse("<><>")) == :no_pairs

// README.md's five steps, in floats. Each site is (distance across, whether it dips right,
// position).
fn modelled(trend: Bearing, margin: Int, sites: [Site]) -> List<(HingeKind, Int)> {
  right = toward(F64(trend) + 90.0, 0.0)
  var dipping = List<(F64, Bool, Position)>()
  for it in sites {
    upward = toward(F64(it.mean.direction), F64(it.mean.dip) - 90.0)
    apparent = upward.dot(right).atan2(-upward.down).to_degrees().round()
    if it.is_stray or it.mean.dip == 90 or apparent.abs() < 10.0 or apparent.abs() > 80.0 {
      continue
    }

    across = F64(it.position.easting) * right.east + F64(it.position.northing) * right.north
    dipping.push((across, apparent > 0.0, it.position))
  }

  row = dipping
    .sorted_by(it => it.0)
    .filter(a => dipping.all(b => a.1 == b.1 or (a.0 - b.0).abs() > 1.0 - 1e-9))
  var runs = List<List<(F64, Bool, Position)>>()
  for i, it in row {
    if not [i - 1, i + 1].any(j => row.get(j)?.1 == it.1) { continue }
    if runs.is_empty() or runs[runs.size - 1][0].1 != it.1 { runs.push([]) }
    runs[runs.size - 1].push(it)
  }

  var hinges = List<(HingeKind, Int)>()
  for i in 1..runs.size {
    (before, after) = (runs[i - 1], runs[i])
    gap = whole(after[0].0 - before[before.size - 1].0 + 1e-9)
    line = middle(after.map(it => it.2)).plus(middle(before.map(it => it.2)).times(-1.0))
    is_in_doubt = whole(line.angle_to(toward(F64(trend), 0.0))) <= margin
    bend: Bend = if after[0].1 { :arch } else { :trough }
    hinges.push((if is_in_doubt { :in_doubt } else { :known(bend) }, gap))
  }

  hinges
}

fn middle(positions: [Position]) -> Vector {
  Vector {
    north: F64(positions.sum(it => it.northing)),
    east: F64(positions.sum(it => it.easting)),
    down: 0.0,
  }.times(1.0 / F64(positions.size))
}

// The ground is so small that ties and near misses are common.
test "the hinges are those of a plain model, wherever the origin is" (
  seed: u32,
  trend: Bearing,
  origin: Position,
) {
  var rng = random.new(seed)
  for _ in 0..20 {
    sites = List.filled_by(rng.below(12), i => Site {
      ..site("{i}", rng.below(10), rng.below(10), rng.below(91), rng.below(360)),
      is_stray: rng.below(10) == 0,
    })

    axis = Line { plunge: 20, trend }
    margin = rng.below(91)
    expect hinges_of(axis, margin, sites).map(it => (it.kind, it.gap()))
      == modelled(trend, margin, sites)

    moved = sites.map(it => Site {
      ..it,
      position: Position {
        easting: it.position.easting + min(origin.easting, 99_999_990),
        northing: it.position.northing + min(origin.northing, 99_999_990),
      },
    })

    expect found(axis, moved, margin: margin) == found(axis, sites, margin: margin)
  }
}

type Margin = Int where 1 <= it <= 40

// The ground has just one hinge, which runs through the origin. Each limb was walked at its own
// place along it, and the axis that was found may be anywhere within its margin of the true one.
test "an arch is never called a trough, nor a trough an arch, while the margin holds the true axis" (
  seed: u32,
  true_trend: Bearing,
  margin: Margin,
  is_arch: Bool,
) {
  var rng = random.new(seed)
  (ahead, right) = (toward(F64(true_trend), 0.0), toward(F64(true_trend) + 90.0, 0.0))
  for _ in 0..20 {
    var sites = List<Site>()
    for side in [-1, 1] {
      walked = rng.below(3000)
      for i in 0..2 + rng.below(3) {
        at = right.times(F64(side * (5 + rng.below(200))))
          .plus(ahead.times(F64(walked + rng.below(300))))
        direction = turn(true_trend, if is_arch { side * 90 } else { side * -90 })
        sites.push(site("{side} {i}", whole(at.east), whole(at.north), 40, direction))
      }
    }

    axis = Line { plunge: 0, trend: turn(true_trend, rng.below(2 * margin + 1) - margin) }
    for it in hinges_of(axis, margin, sites) {
      expect it.kind != :known(if is_arch { :trough } else { :arch })
    }
  }
}
