// Where a fold turns over, and whether it's an arch or a trough. Left and right are as they're seen
// when looking along the axis's trend.
import ./layer { Bearing, Layer, cosine, million, sine }
import ./names { OutcropKey }
import ./position { Position }
import ./vector { Line, whole }

// No hinge is sought if the axis plunges this much, or more.
pub const steep_plunge = 60

// Outside these apparent dips, it's too easy to be wrong about which way a layer dips.
pub const gentlest_dip = 10
pub const steepest_dip = 80

// Distances are in millionths of a metre, so that they're exact wherever the grid's origin is.
const metre = million

// An outcrop that has a position.
pub data Site { key: OutcropKey, name: Text, position: Position, mean: Layer, is_stray: Bool }

pub type Side = left | right

// A site that dips to one side. `across` is how far it is to the right of the first site, and
// `along` is how far ahead of it.
pub data Flank { key: OutcropKey, name: Text, across: Int, along: Int, dips: Side }

pub type Bend = arch | trough

pub type HingeKind = known(Bend) | in_doubt

// It lies between two neighbours that dip opposite ways.
pub data Hinge { kind: HingeKind, left: Flank, right: Flank }

// Two neighbours that dip opposite ways. `slant` is the acute angle between the trend and the line
// that joins the average positions of their two sides, to the nearest degree.
data Reversal { left: Flank, right: Flank, slant: Int }

// Why a fold has no hinge. `too_few` has the numbers of sites that dip each way.
pub type Lack = too_steep | no_positions | too_few(left: Int, right: Int) | too_close | no_pairs

// They're in order from left to right. `margin` is the axis's, as it's shown.
pub fn hinges_of(axis: Line, margin: Int, sites: [Site]) -> List<Hinge> {
  claim axis.plunge < 60 or result.is_empty()

  // Nobody drills on one outcrop's word. Two on one side dip one way and two on the other side the
  // other, and the sides are at least a metre apart.
  claim every hinge in result {
    is_borne_out(hinge.left, hinge.right, flanks_of(axis.trend, sites))
      and hinge.right.across - hinge.left.across >= 1_000_000
  }

  // They dip apart for an arch, and together for a trough.
  claim every hinge in result {
    hinge.kind == :in_doubt
      or hinge.kind == :known(if hinge.left.dips == :left { :arch } else { :trough })
  }

  if axis.plunge >= steep_plunge { return [] }
  reversals_among(clear_cut(flanks_of(axis.trend, sites))).map(it => hinge_at(it, margin))
}

// If a trend within the margin could put the two sides the other way round, they might as well dip
// together as apart.
fn hinge_at(reversal: Reversal, margin: Int) -> Hinge {
  Reversal { left, right, slant } = reversal
  kind = if right.dips == :right { Bend.arch } else { Bend.trough }
  Hinge { kind: if slant <= margin { :in_doubt } else { :known(kind) }, left, right }
}

spec fn is_borne_out(left: Flank, right: Flank, flanks: [Flank]) -> Bool {
  left.dips != right.dips
    and up_to(flanks, left.dips, left.across) >= 2
    and onward_from(flanks, right.dips, right.across) >= 2
}

spec fn up_to(flanks: [Flank], side: Side, across: Int) -> Int {
  flanks.count(it => it.dips == side and it.across <= across)
}

spec fn onward_from(flanks: [Flank], side: Side, across: Int) -> Int {
  flanks.count(it => it.dips == side and it.across >= across)
}

spec fn is_in_order(row: [Flank]) -> Bool {
  every later in 0..row.size {
    every earlier in 0..later { row[earlier].across <= row[later].across }
  }
}

// This is for a fold whose sites give no hinge.
pub fn lack_of(axis: Line, sites: [Site]) -> Lack {
  if axis.plunge >= steep_plunge { return :too_steep }
  if sites.is_empty() { return :no_positions }

  flanks = flanks_of(axis.trend, sites)
  (left, right) = tally(flanks)
  if min(left, right) < 2 { return :too_few(left, right) }
  clear = tally(clear_cut(flanks))
  if min(clear.0, clear.1) < 2 { :too_close } else { :no_pairs }
}

fn tally(flanks: [Flank]) -> (Int, Int) {
  (flanks.count(it => it.dips == :left), flanks.count(it => it.dips == :right))
}

// To the nearest metre.
pub fn Hinge.gap(self) -> Int { (@right.across - @left.across + metre / 2) / metre }

pub fn Hinge.exact_gap(self) -> F64 { F64(@right.across - @left.across) / F64(metre) }

fn flanks_of(trend: Bearing, sites: [Site]) -> List<Flank> {
  // Each site counts once, on the side that it dips to, and a stray doesn't count.
  claim every side: Side {
    result.count(it => it.dips == side)
      == sites.count(site => not site.is_stray and side_of(trend, site.mean) == side)
  }

  flank_of_each(trend, sites).filter_map(it => it)
}

fn flank_of_each(trend: Bearing, sites: [Site]) -> List<Flank?> {
  sites.map(site => flank_of(trend, sites[0].position, site))
}

fn flank_of(trend: Bearing, origin: Position, site: Site) -> Flank? {
  if site.is_stray { return none }
  across = distance_across(trend, origin, site.position)
  along = distance_along(trend, origin, site.position)
  Flank { key: site.key, name: site.name, across, along, dips: try side_of(trend, site.mean) }
}

fn distance_across(trend: Bearing, from: Position, to: Position) -> Int {
  (to.easting - from.easting) * cosine(trend) - (to.northing - from.northing) * sine(trend)
}

fn distance_along(trend: Bearing, from: Position, to: Position) -> Int {
  (to.easting - from.easting) * sine(trend) + (to.northing - from.northing) * cosine(trend)
}

fn side_of(trend: Bearing, mean: Layer) -> Side? {
  // A vertical layer dips neither way, even if it's square to the trend and has no apparent dip.
  if mean.dip == 90 { return none }

  slope = F64(mean.dip).to_radians().tan() * F64(mean.direction - trend).to_radians().sin()
  apparent = slope.atan().to_degrees().round()
  if not (F64(gentlest_dip) <= apparent.abs() <= F64(steepest_dip)) { return none }
  if apparent < 0.0 { :left } else { :right }
}

// Puts them in order, without those that are too close to an opposite one to say which comes first.
fn clear_cut(flanks: [Flank]) -> List<Flank> {
  claim is_in_order(result)
  claim every a in result {
    every b in result { not are_too_close(a, b) }
  }

  claim every side: Side, at: Int {
    up_to(result, side, at) <= up_to(flanks, side, at)
      and onward_from(result, side, at) <= onward_from(flanks, side, at)
  }

  flanks.filter(it => not flanks.any(other => are_too_close(it, other))).sorted_by(it => it.across)
}

fn are_too_close(a: Flank, b: Flank) -> Bool {
  a.dips != b.dips and (a.across - b.across).abs() < metre
}

fn reversals_among(row: [Flank]) -> List<Reversal> {
  proved require is_in_order(row)
  claim every reversal in result { is_reversal_of(reversal, row) }

  var reversals = List<Reversal>(), last: Int? = none
  for i, flank in row {
    invariant if last is some(before) {
      0 <= before < i
        and has_like_neighbour(row, before)
        and every skipped in before + 1..i { not has_like_neighbour(row, skipped) }
    }

    // It may be a slump.
    if not has_like_neighbour(row, i) { continue }

    if last is some(before) and row[before].dips != flank.dips {
      reversals.push(Reversal { left: row[before], right: flank, slant: slant_of(row, before, i) })
    }

    last = i
  }

  reversals
}

spec fn is_reversal_of(reversal: Reversal, row: [Flank]) -> Bool {
  is_borne_out(reversal.left, reversal.right, row)
    and row.has(reversal.left)
    and row.has(reversal.right)
    and reversal.left.across <= reversal.right.across
}

fn slant_of(row: [Flank], left: Int, right: Int) -> Int {
  (from, to) = (run_from(row, left, -1), run_from(row, right, 1))
  across = average(to, it => it.across) - average(from, it => it.across)
  along = average(to, it => it.along) - average(from, it => it.along)
  whole(across.atan2(along.abs()).to_degrees())
}

// One side of a hinge. A possible slump is neither part of the run nor a break in it.
fn run_from(row: [Flank], start: Int, step: Int) -> List<Flank> {
  var run = List<Flank>(), at = start
  while row.get(at) is some(flank) {
    if has_like_neighbour(row, at) {
      if flank.dips != row[start].dips { break }
      run.push(flank)
    }

    at += step
  }

  run
}

fn average(run: [Flank], distance: fn(Flank) -> Int) -> F64 {
  run.sum(it => F64(distance(it))) / F64(run.size)
}

fn has_like_neighbour(row: [Flank], at: Int) -> Bool {
  (at > 0 and row[at - 1].dips == row[at].dips)
    or (at + 1 < row.size and row[at + 1].dips == row[at].dips)
}

pub proof fn origin_changes_no_hinge(
  axis: Line,
  margin: Int,
  sites: [Site],
  moved: [Site],
  east: Int,
  north: Int,
) {
  require moved.size == sites.size, sites.size <= Size.max_items()
  require every i, site in sites {
    moved[i] == Site { ..site, position: moved[i].position }
      and moved[i].position.easting == site.position.easting + east
      and moved[i].position.northing == site.position.northing + north
  }

  claim hinges_of(axis, margin, moved) == hinges_of(axis, margin, sites)

  prove identical(flank_of_each(axis.trend, moved), flank_of_each(axis.trend, sites))
}

// A wider margin can put a hinge's kind in doubt, and changes nothing else.
pub proof fn margin_moves_no_hinge(axis: Line, narrow: Int, wide: Int, sites: [Site]) {
  require narrow <= wide
  claim hinges_of(axis, wide, sites).size == hinges_of(axis, narrow, sites).size
  claim every i, hinge in hinges_of(axis, narrow, sites) {
    hinges_of(axis, wide, sites)[i] == hinge
      or hinges_of(axis, wide, sites)[i] == Hinge { ..hinge, kind: :in_doubt }
  }
}
