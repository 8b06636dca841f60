import ./helpers { june }

type Move = begin | clear | add | set_date | type_note | pause | long_break

// A page that's awake looks at the clock every hour here. One that's asleep never does.
test "only the reading that was half typed keeps a date from before a break, and it says so" (
  moves: List<(Move, Bool)>,
) {
  start = Clock.now()
  var hours = 14, last_used = 14, today = june(1)
  var form = Typing(start + 1h * hours, today)
  var day = today, is_half_typed = false, is_from_before = false
  for i, (move, is_awake) in moves {
    if move is :pause | :long_break {
      for _ in 0..if move == :pause { 5 } else { 6 } {
        hours += 1
        today = june(1).plus_days(hours / 24) else panic("that's not far off")
        if is_awake { form.catch_up(start + 1h * hours, today) }
      }

      if not is_awake { continue }
    }

    if hours - last_used >= 6 { is_from_before = true }
    if is_from_before and not is_half_typed { (day, is_from_before) = (today, false) }

    if move is not (:pause | :long_break) {
      if move == :set_date {
        (day, is_from_before) = (Date { year: 1000 + i, month: 1, day: 1 }, false)
      }

      typed = match move {
        :begin => Entry { ..form.draft.entry, dip: "4" }
        :clear => Entry { ..form.draft.entry, dip: "" }
        :add => Entry { day: form.draft.entry.day, outcrop: "Crag" }
        :set_date => Entry { ..form.draft.entry, day }
        else => Entry { ..form.draft.entry, note: "Note {i}" }
      }

      form.revise(Draft { entry: typed }, start + 1h * hours, today)
      last_used = hours
      if move is :begin | :clear | :add { is_half_typed = move == :begin }
      if is_from_before and not is_half_typed { (day, is_from_before) = (today, false) }
    }

    expect form.draft.entry.day == day and form.draft.entry.is_begun() == is_half_typed
    expect form.is_date_stale() == (is_from_before and day != today)
  }
}
