// The reading that's being typed. It's kept here, and not in the form, so that the plot can show
// where it will land, and so that it outlasts a change of area.
import locale
import router
import storage
import time { Date }
import ./book
import ./rules/entry { Entry, Mistake, Notation }
import ./rules/layer { Layer }
import ./rules/reading { Reading }

// After a gap this long, it's another evening's work.
const long_break = 6h

live saved_notation = storage.slot("notation", Notation.dip_direction)

// Each tab has its own, so that one can't give a new meaning to a bearing that's typed in another.
pub var notation = @saved_notation.value

pub var draft = Entry { day: today() }
pub live is_begun = not (@draft.dip.is_blank() and @draft.bearing.is_blank())
pub live pending: Layer? = some(@draft.layer(@notation)) catch _ { none }

pub fn today() -> Date { locale.local_date(Clock.now()) else time.date(Clock.now()) }

pub fn use_notation(chosen: Notation) {
  @notation = chosen
  @saved_notation.set(chosen)
}

pub fn revise(typed: Entry) { @draft = typed }

// The last area's outcrop is no use in another, unless a reading at it has been begun.
pub fn leave_outcrop() {
  if not @is_begun { @draft.outcrop = "" }
}

// The date and the outcrop stay, since the next reading often shares them.
pub fn log_in(area_id: Str) -> Reading fails Mistake {
  taken = @draft.reading(@notation, today())
  book.add_readings(area_id, [taken])
  @draft = Entry { day: taken.day, outcrop: taken.outcrop }
  taken
}

task guard_the_draft {
  run while @is_begun or not @draft.note.is_blank()

  await router.ask_before_leaving("Leave without adding this reading?")
}

// A page that's left open at camp mustn't put tomorrow's readings under today's date. But nor may
// the date change at midnight under someone who's still typing.
task start_each_evening_afresh {
  run while not @is_begun
  restart on @draft

  last_used = Clock.now()
  loop {
    await sleep(5s)
    if Clock.now() - last_used >= long_break and @draft.day != today() {
      @draft = Entry { day: today(), note: @draft.note }
    }
  }
}
