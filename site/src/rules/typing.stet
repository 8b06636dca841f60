// The reading that's being typed, and when its date catches up. A page that's left open at camp
// mustn't put tomorrow's readings under today's date. But nor may the date change at midnight under
// someone who's still typing, or under a half-typed reading.
import time { Date }
import ./draft { Draft }
import ./entry { Entry }

// After a gap this long, it's another evening's work.
const long_break = 6h

// It's left over if it was begun before a long break, and she hasn't set its date since.
pub type Typing { pub readonly draft: Draft, last_used: Moment, today: Date, is_left_over: Bool }
  // Only a half-typed reading can keep a date from before a break.
  claim if @is_left_over { @draft.entry.is_begun() }

pub fn Typing.new(now: Moment, today: Date) -> Typing {
  draft = Draft { entry: Entry { day: today } }
  Typing { draft, last_used: now, today, is_left_over: false }
}

pub fn Typing.is_date_stale(self) -> Bool { @is_left_over and @draft.entry.day != @today }

pub fn Typing.catch_up(edit self, now: Moment, today: Date) {
  spec was_begun = (old @draft).entry.is_begun()

  // After a break, the date is today's or the form says that it isn't.
  claim if now - old @last_used >= 6h { @draft.entry.day == today or @is_date_stale() }
  claim if now - old @last_used < 6h or was_begun { @draft == old @draft }

  // Looking at the clock neither ends a break nor forgets one.
  claim @last_used == old @last_used
  claim @is_left_over == (was_begun and (old @is_left_over or now - @last_used >= 6h))

  @today = today
  if now - @last_used < long_break { return }

  if @draft.entry.is_begun() {
    @is_left_over = true
  } else if @draft.entry.day != today {
    @draft = Draft { entry: Entry { day: today, note: @draft.entry.note } }
  }
}

// Adding a reading is a revision too, which empties its angles.
pub fn Typing.revise(edit self, typed: Draft, now: Moment, today: Date) {
  spec is_after_break = old @is_left_over or now - old @last_used >= 6h
  spec is_same_reading = (old @draft).entry.is_begun() and typed.entry.is_begun()

  // A date that she sets stays. Otherwise a break makes it today's, except for that one reading.
  claim if is_after_break and typed.entry.day == old @draft.entry.day {
    @draft.entry
        == Entry { ..typed.entry, day: if is_same_reading { typed.entry.day } else { today } }
      and @is_date_stale() == (@draft.entry.day != today)
  } else {
    @draft.entry == typed.entry and not @is_left_over
  }

  claim @draft.position == typed.position
  claim @last_used == now

  is_date_set = typed.entry.day != @draft.entry.day
  is_begun = typed.entry.is_begun()

  // She may type before the page has looked at the clock, as when a laptop has just woken.
  @catch_up(now, today)
  day = if is_date_set {
    typed.entry.day
  } else if @is_left_over and not is_begun {
    today
  } else {
    @draft.entry.day
  }

  self = Typing {
    draft: Draft { ..typed, entry: Entry { ..typed.entry, day } },
    last_used: now,
    today,
    is_left_over: @is_left_over and is_begun and not is_date_set,
  }
}

// The last area's outcrop is no use in another, unless a reading at it has been begun.
pub fn Typing.leave_outcrop(edit self) {
  if not @draft.entry.is_begun() { @draft.entry.outcrop = "" }
}
