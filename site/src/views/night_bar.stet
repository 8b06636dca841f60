// Goes back to an earlier night, or plays the season through.
import icons { Icon }
import locale
import ../viewing

pub view NightBar() {
  live number: Int = viewing.nights.size
  live count = viewing.all_nights.size

  day = viewing.day else return

  <div class="night-bar">
    <button
      disabled={@count < 2}
      on.click={if viewing.replay.running { viewing.go_to(day) } else { viewing.replay() }}
    >
      <Icon name={if viewing.replay.running { icons.pause } else { icons.play }}/>
      if viewing.replay.running { "Pause" } else { "Replay" }
    </button>
    <div>
      <p>
        <span class="night">"Day {@number} of {@count}, {locale.date(day)}"</span>
        if @number < @count {
          <button class="link" on.click={viewing.go_to_latest()}>"Go to latest"</button>
        }
      </p>
      <input
        type="range"
        aria-label="Day shown"
        min="1"
        max={@count}
        disabled={@count < 2}
        value={@number}
        on.input={viewing.go_to((viewing.all_nights.get(value - 1) else return).day)}
      />
    </div>
  </div>
}
