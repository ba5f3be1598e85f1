// A sheet that explains how the log is read, and has a slider for each threshold.
import icons { Icon }
import widgets/dialog
import ../analysis/settings { LongPause, QuickReturn, Settings, Several, ShortPause }
import ../dashboard

pub view RulesButton() {
  var is_open = false

  <button on.click={@is_open = true}>
    <Icon name={icons.sliders_horizontal}/>"Rules and data"
  </button>
  if @is_open {
    <dialog.Sheet side={:right} aria-label="Rules and data" on.close={@is_open = false}>
      <div class="rules">
        <header>
          <h2>"Rules and data"</h2><button class="small" on.click={@is_open = false}>"Done"</button>
        </header>
        <p class="working" role="status">
          if dashboard.is_rereading { <span class="spinner"></span>" Reading your log again…" }
        </p>
        <Thresholds/>
        <FixedRules/>
        if dashboard.has_loaded_log { <LoadedData/> } else { <MadeUpData/> }
      </div>
    </dialog.Sheet>
  }
}

view Thresholds() {
  live settings = dashboard.settings

  <h3>"Every search is in exactly one attempt"</h3>
  <p>
    "A visitor's next search goes on with their attempt, unless they found a page or changed version. "
    "Half-typed searches are folded into the phrase that they became."
  </p>
  <Slider
    label="Join any search within"
    unit="s"
    least={5}
    most={120}
    amount={@settings.short_pause_seconds}
    on.set={dashboard.set_settings(Settings { ..@settings, short_pause_seconds: value })}
  />
  <Slider
    label="Join one that shares a word within"
    unit="min"
    least={2}
    most={30}
    amount={@settings.long_pause_minutes}
    on.set={dashboard.set_settings(Settings { ..@settings, long_pause_minutes: value })}
  />
  <h3>"Coming straight back isn't a success"</h3>
  <Slider
    label="A return is immediate under"
    unit="s"
    least={5}
    most={60}
    amount={@settings.quick_return_seconds}
    on.set={dashboard.set_settings(Settings { ..@settings, quick_return_seconds: value })}
  />
  <h3>"One person is never a finding"</h3>
  <Slider
    label="Each finding needs"
    unit="visitors"
    least={3}
    most={20}
    amount={@settings.several}
    on.set={dashboard.set_settings(Settings { ..@settings, several: value })}
  />
  <button
    class="small"
    disabled={@settings == Settings {}}
    on.click={dashboard.set_settings(Settings {})}
  >
    "Use the usual thresholds"
  </button>
}

view FixedRules() {
  <h3>"A few visitors don't outweigh many"</h3>
  <p>
    "Settling on a page is straying if fewer than one in ten of a phrase's visitors did so, and the "
    "phrase doesn't return that page in any version. It's still a success in the flow, but gives the "
    "phrase no synonym and no page. That will call some real pages missing, so a subject says where "
    "three or more of its visitors went on to."
  </p>
  <p>
    "Two phrases are one subject if at least two visitors went straight between them, and they're "
    "at least one in five of those who gave up with the rarer phrase."
  </p>
  <h3>"What the docs settle"</h3>
  <p>
    "A search for a page's whole title is never a missing subject, in the versions that have that "
    "page. A singular and its plural that are both in the docs are shown as the singular."
  </p>
  <p>
    "A synonym counts an attempt that gave up only if its version has the page, and it tried one of "
    "the synonym's phrases that doesn't return the page there."
  </p>
}

// The number follows the thumb, but the log is read again only when that's let go.
view Slider(label: Str, unit: Str, least: Int, most: Int, amount: Int, on.set: Int) {
  var dragged: Int? = none
  live shown = @dragged else amount

  <label>
    <span class="reading">{label}" "<b>"{@shown} {unit}"</b></span>
    <input
      type="range"
      aria-label={label}
      min={least}
      max={most}
      value={@shown}
      on.input={@dragged = value}
      on.change={
        on.set(value.clamp(least, most))
        @dragged = none
      }
    />
  </label>
}

view LoadedData() {
  <h3>"The searches are from your own log"</h3>
  <p>"The made-up month and your own visits are set aside until you press “Forget my log”."</p>
}

view MadeUpData() {
  live own_visits = Set.of(dashboard.own_searches.map(search => search.visitor)).size

  <h3>"The searches are made up"</h3>
  <p>
    "Pretend visitors search the docs of Wherry, a tool that doesn't exist. "
    "The dashboard sees only their searches and clicks."
  </p>
  <label>
    <input
      type="checkbox"
      role="switch"
      checked={dashboard.source.has_month}
      on.change={dashboard.set_has_month(checked)}
    />
    "Include the made-up month"
  </label>
  <button class="small" on.click={dashboard.make_up_another_month()}>
    "Make up another month"
  </button>
  if @own_visits > 0 {
    <button class="small" on.click={forget_own_visits()}>
      "Forget your {@own_visits.with_noun("visit", "visits")}"
    </button>
  }
}

action forget_own_visits() {
  skip if running

  is_sure = await dialog.confirm(
    "Forget your visits?",
    detail: "They can't be brought back.",
    accept: "Forget them",
    is_destructive: true,
  )

  if is_sure { dashboard.forget_own_visits() }
}
