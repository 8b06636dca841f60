// The reading that's being typed. It's kept here, and not in the form, so that the plot can show
// where it will land, and so that it outlasts a change of area.
import locale
import router
import storage
import time { Date }
import ./recording
import ./rules/draft { Draft }
import ./rules/entry { Entry, Notation }
import ./rules/layer { Layer }
import ./rules/mistake { Mistake }
import ./rules/position { Position }
import ./rules/reading { Reading }
import ./rules/typing { Typing }

live saved_notation = storage.slot("notation", Notation.dip_direction)

// Each tab has its own, so that one can't give a new meaning to a bearing that's typed in another.
pub var notation = @saved_notation.value

var form = Typing(Clock.now(), today())

// How often the date has caught up while she was away.
pub var fresh_starts = 0

pub live draft = @form.draft
pub live is_begun = @draft.entry.is_begun()
pub live is_date_stale = @form.is_date_stale()
pub live pending: Layer? = some(@draft.entry.layer(@notation)) catch _ { none }

pub fn today() -> Date { locale.local_date(Clock.now()) else time.date(Clock.now()) }

pub fn use_notation(chosen: Notation) {
  @notation = chosen
  @saved_notation.set(chosen)
}

pub fn revise(typed: Draft) { @form.revise(typed, Clock.now(), today()) }

pub fn leave_outcrop() { @form.leave_outcrop() }

// Returns the reading, and its outcrop's position if that's new. The date and the outcrop stay,
// since the next reading often shares them.
pub fn log_in(area_id: Str) -> (Reading, Position?) fails Mistake {
  taken = @draft.entry.reading(@notation, today())
  known = recording.positions_in(area_id)
  given = @draft.coordinates(area_id, known).position()
  new_position = if given == known.get(taken.outcrop_key()) { none } else { given }

  recording.add_readings(area_id, [taken])
  if new_position is some(at) { recording.set_position(area_id, taken.outcrop_key(), at) }
  revise(Draft { entry: Entry { day: taken.day, outcrop: taken.outcrop } })
  (taken, new_position)
}

task guard_the_draft {
  run while @is_begun or not @draft.entry.note.is_blank() or @draft.has_typed_position()

  await router.ask_before_leaving("Leave without adding this reading?")
}

task start_each_evening_afresh {
  loop {
    await sleep(5s)
    day = @draft.entry.day
    @form.catch_up(Clock.now(), today())
    if @draft.entry.day != day { @fresh_starts += 1 }
  }
}
