// The first screen, where two builds are compared. Its address can be shared.
import icons { Icon }
import router
import text_search
import widgets/combobox
import ../../share/values { BuildId }
import ../../src/builds { ShownBuild }
import ../../src/comparisons
import ./build_search { name_contains, named_first }
import ./chain_view { Chain }
import ./gap_view { Gap }
import ./layout { Shell }

view CompareScreen(baseline: BuildId? = none, candidate: BuildId? = none) at "/" in Shell {
  live known = await Server.builds.list()
  live compared = await Server.comparisons.compare(baseline, candidate)

  <title>"Compare builds"</title>
  <header>
    <hgroup><h1>"Compare builds"</h1><p>"Only through timings from the same setup."</p></hgroup>
  </header>
  if @compared is some(pair) {
    <div class="pickers">
      <BuildPicker
        key={pair.from}
        label="Baseline"
        chosen={pair.from}
        known={@known}
        on.pick={show(value, pair.to_id)}
      />
      <button
        class="icon"
        aria-label="Swap"
        data-tip="Swap"
        on.click={show(pair.to_id, pair.from_id)}
      >
        <Icon name={icons.arrow_left_right}/>
      </button>
      <BuildPicker
        key={pair.to}
        label="Candidate"
        chosen={pair.to}
        known={@known}
        on.pick={show(pair.from_id, value)}
      />
    </div>
    match pair.outcome {
      :chain(steps, _) if steps.is_empty() => <p class="empty">"Choose two different builds."</p>
      :chain(steps, verdict) => <Chain pair={pair} steps={steps} verdict={verdict}/>
      :gap(suggestions) => <Gap pair={pair} suggestions={suggestions}/>
    }
  } else {
    <div class="empty">
      <p>"Once there are two builds, you can compare them here."</p>
      <a class="button primary" href="/record">"Record timings"</a>
    </div>
  }
}

fn show(baseline: BuildId, candidate: BuildId) {
  router.push("/?baseline={baseline}&candidate={candidate}")
}

// The field goes back to the chosen build when it's left, so it never disagrees with the answer.
view BuildPicker(label: Str, chosen: Text, known: List<ShownBuild>, on.pick: BuildId) {
  var typed: Text? = none
  live search = @typed else ""
  live found = known.filter(build => {
    name_contains(build, @search) or text_search.contains("{build.name} {build.note}", @search)
  })

  live matches = named_first(@found, @search)

  <label>
    {label}
    <combobox.Combobox
      class="build"
      aria-label={label}
      mode={:auto_highlight}
      text={@typed else chosen}
      options={@matches[..min(@matches.size, 50)]}
      on.input={@typed = value}
      on.pick={
        @typed = none
        on.pick(value.id)
      }
      on.focusout={@typed = none}
    >
      view row(build) {
        <span>
          <span class="build">{build.name}</span> <small class="muted">" {build.note}"</small>
        </span>
      }
    </combobox.Combobox>
  </label>
}
