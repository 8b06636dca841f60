// The fields of a reading, for logging a new one or correcting an old one.
import text_search
import widgets/combobox
import ../rules/entry { Entry, Notation }
import ../rules/mistake { Field, Mistake }
import ../rules/reading { by_outcrop }
import ../viewing

live outcrop_names = by_outcrop(viewing.all_readings).values().map(outcrop => outcrop.name)

// Each field's id is `id` and then the field's name, as in "new-dip". A date field that has the
// focus keeps what was typed in it, so change `date_key` to have it show another date. Any children
// follow the note.
pub view EntryFields(
  id: HtmlName,
  typed: Entry,
  notation: Notation,
  mistake: Mistake?,
  is_date_stale: Bool = false,
  date_key: Int = 0,
  children: view(),
  on.revise: Entry,
) {
  live suggestions = @outcrop_names.filter(name => text_search.contains(name, typed.outcrop))

  fn is_wrong(field: Field) -> Bool { mistake?.field == field }

  <div class="date-field">
    <label>
      "Date"
      <input
        id="{id}-day"
        key={date_key}
        type="date"
        value={typed.day}
        aria-invalid={is_wrong(:day)}
        on.input={on.revise(Entry { ..typed, day: value })}
      />
    </label>
    if is_date_stale {
      <p class="warning" role="alert">"This isn't today's date."</p>
    }
  </div>
  <label>
    "Outcrop"
    <combobox.Combobox
      id="{id}-outcrop"
      text={typed.outcrop}
      options={@suggestions}
      aria-invalid={is_wrong(:outcrop)}
      on.input={on.revise(Entry { ..typed, outcrop: value })}
      on.pick={on.revise(Entry { ..typed, outcrop: value })}
    >
      view row(name) { {name} }
    </combobox.Combobox>
  </label>
  <div class="angles">
    <Angle
      id="{id}-dip"
      label="Dip"
      placeholder="0–90°"
      text={typed.dip}
      aria-invalid={is_wrong(:dip)}
      on.type={on.revise(Entry { ..typed, dip: value })}
    />
    <Angle
      id="{id}-bearing"
      label={notation.label}
      placeholder="0–360°"
      text={typed.bearing}
      aria-invalid={is_wrong(:bearing)}
      on.type={on.revise(Entry { ..typed, bearing: value })}
    />
  </div>
  <label>
    "Note"
    <input
      value={typed.note}
      placeholder="Optional"
      autocomplete="off"
      on.input={on.revise(Entry { ..typed, note: value })}
    />
  </label>
  children()
  if mistake is some(found) { <p class="danger" role="alert">{found.message}</p> }
}

view Angle(label: Str, text: Text, on.type: Text, ...input) {
  <label>
    {label}
    <input inputmode="decimal" autocomplete="off" value={text} on.input={on.type(value)} .../>
  </label>
}
