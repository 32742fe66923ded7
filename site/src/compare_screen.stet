// The first screen, where two builds are compared. Its address can be shared.
import icons { Icon }
import router
import text_search
import widgets/combobox
import ../../share/values { BuildId }
import ../../src/builds { ShownBuild }
import ../../src/comparisons
import ./build_search { name_contains, named_first }
import ./chain_view { Chain }
import ./gap_view { Gap }
import ./layout { Shell }

view CompareScreen(baseline: BuildId? = none, candidate: BuildId? = none) at "/" in Shell {
  live known = await Server.builds.list()
  live compared = await Server.comparisons.compare(baseline, candidate)

  // The parameters and the answer lag behind a slow reply, so a choice builds on the address.
  var asked = (baseline, candidate)

  task follow_address {
    restart on router.url

    if router.segments().is_empty() { @asked = (in_address("baseline"), in_address("candidate")) }
  }

  // The server compares the newest two unless it's told otherwise.
  fn last_chosen() -> (BuildId, BuildId) {
    (@asked.0 else @known[1].id, @asked.1 else @known[0].id)
  }

  <title>"Compare builds"</title>
  <header>
    <hgroup><h1>"Compare builds"</h1><p>"Only through timings from the same setup."</p></hgroup>
  </header>
  if @compared is some(pair) {
    <div class="pickers">
      <BuildPicker
        label="Baseline"
        chosen={pair.from}
        known={@known}
        on.pick={show(value, last_chosen().1)}
      />
      <button
        class="icon"
        aria-label="Swap"
        data-tip="Swap"
        on.click={show(last_chosen().1, last_chosen().0)}
      >
        <Icon name={icons.arrow_left_right}/>
      </button>
      <BuildPicker
        label="Candidate"
        chosen={pair.to}
        known={@known}
        on.pick={show(last_chosen().0, value)}
      />
    </div>
    match pair.outcome {
      :chain(steps, _) if steps.is_empty() => <p class="empty">"Choose two different builds."</p>
      :chain(steps, verdict) => <Chain pair={pair} steps={steps} verdict={verdict}/>
      :gap(suggestions) => <Gap pair={pair} suggestions={suggestions}/>
    }
  } else {
    <div class="empty">
      <p>"Once there are two builds, you can compare them here."</p>
      <a class="button primary" href="/record">"Record timings"</a>
    </div>
  }
}

fn in_address(name: Str) -> BuildId? { BuildId(try router.query(name)?.to_int()) }

fn show(baseline: BuildId, candidate: BuildId) {
  router.push("/?baseline={baseline}&candidate={candidate}")
}

// The field goes back to the chosen build when it's left, so it never disagrees with the answer.
view BuildPicker(label: Str, chosen: Text, known: List<ShownBuild>, on.pick: BuildId) {
  var typed: Text? = none
  live search = @typed else ""
  live found = known.filter(build => {
    name_contains(build, @search) or text_search.contains("{build.name} {build.note}", @search)
  })

  live matches = named_first(@found, @search)

  <label>
    {label}
    <combobox.Combobox
      class="build"
      aria-label={label}
      mode={:auto_highlight}
      text={@typed else chosen}
      options={@matches[..min(@matches.size, 50)]}
      on.input={@typed = value}
      on.pick={
        @typed = none
        on.pick(value.id)
      }
      on.focusout={@typed = none}
    >
      view row(build) {
        <span>
          <span class="build">{build.name}</span> <small class="muted">" {build.note}"</small>
        </span>
      }
    </combobox.Combobox>
  </label>
}
