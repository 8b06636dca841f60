// What's being looked at, and all that follows from it.
import time { Date }
import ./book
import ./recording
import ./rules/day_alone { days_alone }
import ./rules/fabric { Outcrop }
import ./rules/hinge { Hinge, Site, hinges_of }
import ./rules/influence { influences_of, is_stray }
import ./rules/names { OutcropKey }
import ./rules/position { Positions }
import ./rules/reading { by_outcrop }
import ./rules/season { nights_of, standing_of }
import ./rules/vector { Line }
import ./rules/verdict { Verdict, judge }

// Each tab has its own area, so that one can't switch another's in the middle of an entry.
var area_id: Text? = Storage.get(:local, "open area")

// The night that's been gone back to, or none to follow the latest.
var cutoff: Date? = none

var picked_key: OutcropKey? = none

pub live area = book.areas.first_where(it => it.id == @area_id) else book.areas.first()
pub live log = book.log.filter(it => it.area_id == @area?.id)
pub live all_readings = @log.map(it => it.reading)
pub live all_nights = nights_of(@all_readings)
pub live all_days_alone = days_alone(@all_readings, @all_nights)
pub live positions = if @area is some(open) { recording.positions_in(open.id) } else { Positions() }

// These are as they stood on the night that's shown.
pub live nights = @all_nights.filter(night => night.day <= (@cutoff else night.day))
pub live log_so_far = @log.filter(it => it.reading.day <= (@cutoff else it.reading.day))
pub live readings = @log_so_far.map(it => it.reading)
pub live outcrops = by_outcrop(@readings)
pub live day = @nights.last()?.day
pub live answer = @nights.last()?.verdict else Verdict.too_few
pub live own_axis = (@all_days_alone[..@nights.size].last() else none)?.axis
pub live influences = influences_of(@outcrops.values())

pub live keystones: List<Text> = if @answer is :fold(_) {
  influence.keystones(@influences)
} else {
  []
}

pub live standing = standing_of(@nights, @keystones)
pub live picked = if @picked_key is some(key) { @outcrops.get(key) } else { none }

pub live strays: Set<OutcropKey> =
  Set.of(@outcrops.filter((_, outcrop) => is_stray(outcrop, @answer)).keys())

pub live sites = @influences.filter_map(it => {
  Outcrop { key, name, .. } = it.outcrop
  Site { key, name, position: try @positions.get(key), mean: it.mean, is_stray: @strays.has(key) }
})

pub live unplaced_count = @outcrops.size - @sites.size
pub live axis: Line? = if @answer is :fold(found) { found.direction.as_line() } else { none }

pub live hinges: List<Hinge> = if @answer is :fold(found) {
  hinges_of(found.direction.as_line(), found.shown_margin(), @sites)
} else {
  []
}

pub live has_hinge_in_doubt = @hinges.any(it => it.kind == :in_doubt)

// The verdict comes from the nights, and the points and tables from the readings. Whichever night
// is shown, they have to be about the same ground.
tested claim @answer == judge(@outcrops.values())
tested claim @nights.sum(night => night.readings) == @readings.size
tested claim @nights.sum(night => night.new_outcrops) == @outcrops.size

tested claim if @answer is :fold(_) and @standing is :settling(_) | :settled(_) {
  @influences.all(it => it.without is not :cluster(_))
}

pub fn pick(key: OutcropKey) { @picked_key = key }

pub fn unpick() { @picked_key = none }

pub fn open_area(id: Str) {
  unpick()
  go_to_latest()
  @area_id = id
  _ = Storage.set(:local, "open area", id)
}

pub fn go_to(shown: Date) {
  replay.stop()
  @cutoff = if shown == @all_nights.last()?.day { none } else { shown }
}

pub fn go_to_latest() {
  replay.stop()
  @cutoff = none
}

// Plays on from the night that's shown, or from the first if that's the latest.
pub action replay() {
  restart if running

  if @cutoff is none { @cutoff = @all_nights.first()?.day }
  while @cutoff is not none {
    await sleep(min(1s, 20s / max(@all_nights.size, 1)))
    next = @nights.size
    @cutoff = if next + 1 < @all_nights.size { @all_nights[next].day } else { none }
  }
}

// Any change to the readings is shown in full, even if it's from another tab.
task follow_changes {
  restart on @all_readings

  go_to_latest()
}
