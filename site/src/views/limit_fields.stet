// The sliders that filter the finalists.
import ../rules/shortlist { Limits }
import ../rules/terrain { sharp_degrees }
import ../state/race

pub view LimitFields() {
  <section>
    <header>
      <h2>"Limits"</h2>
      if race.limits != Limits {} {
        <button class="link" on.click={race.set_limits(Limits {})}>"Clear limits"</button>
      }
    </header>
    <Limit
      label="Climb"
      unit=" m"
      limit={race.limits.climb_m}
      most={200}
      step={5}
      on.change={race.set_limits(Limits { ..race.limits, climb_m: value })}
    />
    <Limit
      label="Sharp turns"
      limit={race.limits.sharp_turns}
      most={15}
      on.change={race.set_limits(Limits { ..race.limits, sharp_turns: value })}
    />
    <Limit
      label="Marshals"
      limit={race.limits.marshals}
      most={12}
      on.change={race.set_limits(Limits { ..race.limits, marshals: value })}
    />
    <small class="muted">
      "A turn of over {sharp_degrees}° is sharp. Each junction on a main road needs a marshal."
    </small>
  </section>
}

// The slider's last notch, one step past `most`, means that there's no limit.
view Limit(label: Str, limit: Int?, most: Int, step: Int = 1, unit: Str = "", on.change: Int?) {
  live notch: Int = limit else (most + step)
  live reading = if limit is some(amount) { "at most {amount}{unit}" } else { "any" }

  <label>
    <span class="reading">{label} <output>{@reading}</output></span>
    <input
      type="range"
      aria-label="{label} limit"
      aria-valuetext={@reading}
      min="0"
      max={most + step}
      step={step}
      value={@notch}
      on.input={on.change(if value > most { none } else { value })}
    />
  </label>
}
