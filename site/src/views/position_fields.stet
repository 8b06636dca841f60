// The two fields of a position.
import ../rules/coordinates { Coordinates }
import ../rules/mistake { Mistake }

// They have no inputmode, since a phone's keypad for numbers may have no minus sign.
pub view PositionFields(
  id: HtmlName,
  typed: Coordinates,
  mistake: Mistake?,
  on.revise: Coordinates,
) {
  <div class="coordinates">
    <label>
      "Easting"
      <input
        id="{id}-easting"
        placeholder="Optional, m"
        autocomplete="off"
        value={typed.easting}
        aria-invalid={mistake?.field == :easting}
        on.input={on.revise(Coordinates { ..typed, easting: value })}
      />
    </label>
    <label>
      "Northing"
      <input
        id="{id}-northing"
        placeholder="Optional, m"
        autocomplete="off"
        value={typed.northing}
        aria-invalid={mistake?.field == :northing}
        on.input={on.revise(Coordinates { ..typed, northing: value })}
      />
    </label>
  </div>
}
