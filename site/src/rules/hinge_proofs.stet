// What makes no difference to a fold's hinges, and the terms that hinge.stet's claims use.
import ./hinge { Flank, Hinge, Side, Site, flank_of_each, hinges_of }
import ./vector { Line }

pub proof fn origin_changes_no_hinge(
  axis: Line,
  margin: Int,
  sites: [Site],
  moved: [Site],
  east: Int,
  north: Int,
) {
  require moved.size == sites.size, sites.size <= Size.max_items()
  require every i, site in sites {
    moved[i] == Site { ..site, position: moved[i].position }
      and moved[i].position.easting == site.position.easting + east
      and moved[i].position.northing == site.position.northing + north
  }

  claim hinges_of(axis, margin, moved) == hinges_of(axis, margin, sites)

  prove identical(flank_of_each(axis.trend, moved), flank_of_each(axis.trend, sites))
}

// A wider margin can put a hinge's kind in doubt, and changes nothing else.
pub proof fn margin_moves_no_hinge(axis: Line, narrow: Int, wide: Int, sites: [Site]) {
  require narrow <= wide
  claim hinges_of(axis, wide, sites).size == hinges_of(axis, narrow, sites).size
  claim every i, hinge in hinges_of(axis, narrow, sites) {
    hinges_of(axis, wide, sites)[i] == hinge
      or hinges_of(axis, wide, sites)[i] == Hinge { ..hinge, kind: :in_doubt }
  }
}

// Whether the row bears it out, and it has the kind that its flanks' dips give.
pub spec fn is_hinge_of(hinge: Hinge, row: [Flank]) -> Bool {
  is_borne_out(hinge.left, hinge.right, row)
    and row.has(hinge.left)
    and row.has(hinge.right)
    and hinge.left.across <= hinge.right.across
    and hinge.kind == :known(if hinge.left.dips == :left { :arch } else { :trough })
}

// Whether at least two flanks on each side dip as these two do.
pub spec fn is_borne_out(left: Flank, right: Flank, flanks: [Flank]) -> Bool {
  left.dips != right.dips
    and up_to(flanks, left.dips, left.across) >= 2
    and onward_from(flanks, right.dips, right.across) >= 2
}

// Whether `part` has no more flanks than `flanks` does, dipping either way, to either side of any
// point.
pub spec fn is_part_of(part: [Flank], flanks: [Flank]) -> Bool {
  every side: Side, at: Int {
    up_to(part, side, at) <= up_to(flanks, side, at)
      and onward_from(part, side, at) <= onward_from(flanks, side, at)
  }
}

spec fn up_to(flanks: [Flank], side: Side, across: Int) -> Int {
  flanks.count(it => it.dips == side and it.across <= across)
}

spec fn onward_from(flanks: [Flank], side: Side, across: Int) -> Int {
  flanks.count(it => it.dips == side and it.across >= across)
}

pub spec fn is_in_order(row: [Flank]) -> Bool {
  every later in 0..row.size {
    every earlier in 0..later { row[earlier].across <= row[later].across }
  }
}
