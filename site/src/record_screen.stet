// The form where a developer types in timings.
import calls
import router
import widgets/combobox
import widgets/toasts
import ../../share/micros
import ../../share/values { BuildId, Name, Note, SetupId }
import ../../src/builds
import ../../src/machines { ShownMachine }
import ../../src/timings
import ./build_search { is_new, name_contains, named_first }
import ./figures
import ./layout { Field, Shell }
import ./record_choice { Choice }

// A suggestion links here with a build and a setup filled in, and the comparison to go back to.
// `chosen` sets the address apart from the navigation's, so that Back from there stays in the form.
view RecordScreen(
  edit build: Text? = none,
  edit setup: Int? = none,
  edit chosen: Bool = false,
  baseline: BuildId? = none,
  candidate: BuildId? = none,
) at "/record" in Shell {
  live lab = await Server.machines.list()
  live known = await Server.builds.list()

  var opened_with = record_choice.on_arrival(@build, @setup)

  // These are two vars, since Stet doesn't put typing back in a form that has changed a record.
  var build_name = @opened_with.build
  var chosen_setup = @opened_with.setup
  var typed = ""
  live found = @known.filter(it => name_contains(it, @build_name))
  live matches = named_first(@found, @build_name).map(it => Text(it.name))

  task keep_choice {
    restart on @build_name, @chosen_setup, router.shown_url()

    record_choice.keep(Choice {
      build: @build_name,
      setup: @chosen_setup,
      form_key: @opened_with.form_key,
      shown_at: router.shown_url(),
    })

    // A link chooses once, and not again at each reload.
    (@build, @setup) = (none, none)
    @chosen = not @build_name.is_empty() or @chosen_setup != 0
  }

  // Back can wake a page that the browser had set aside, while a later one changed the choice.
  task catch_up {
    loop {
      await Window.wait_for(["pageshow"])
      last = record_choice.kept() else continue
      if last.build == @build_name and last.setup == @chosen_setup { continue }
      (@opened_with, @build_name, @chosen_setup, @typed) = (last, last.build, last.setup, "")
    }
  }

  action save(note: Note) {
    skip if running

    name = Name.of(Text(@build_name.trim()))
      else fail calls.invalid("Enter a build's name, of up to 60 characters.")
    if @chosen_setup == 0 { fail calls.invalid("Select the setup that you measured on.") }
    _ = await Server.timings.record(SetupId(@chosen_setup), name, @typed, note)
    @typed = ""
    toasts.show("Recorded for {name}.", kind: :success)
    if baseline is some(from) and candidate is some(to) {
      router.push("/?baseline={from}&candidate={to}")
    }
  }

  <title>"Record timings"</title>
  <header>
    <hgroup>
      <h1>"Record timings"</h1><p>"They stay with the setup that you select, for good."</p>
    </hgroup>
  </header>
  if @lab.is_empty() {
    <p class="empty">"The keeper has to add a machine before timings can be recorded."</p>
  } else {
    <form class="card" key={@opened_with.form_key} on.submit={save(form)}>
      <label>
        "Build"
        <combobox.Combobox
          aria-label="Build"
          placeholder="Choose one, or type a new name"
          text={@build_name}
          options={@matches[..min(@matches.size, 30)]}
          on.input={@build_name = value}
          on.pick={@build_name = value}
        >
          view row(name) { {name} }
        </combobox.Combobox>
      </label>
      if is_new(@known, @build_name) {
        <p class="alert">"“{@build_name.trim()}” will be added as a new build."</p>
      }
      <SetupChoice lab={@lab} chosen={@chosen_setup} on.choose={@chosen_setup = value}/>
      <label>
        "Timings in microseconds"
        <textarea
          name="timings"
          value={edit @typed}
          required
          placeholder="12.4 12.6 12.5"
        ></textarea>
      </label>
      <p class="muted" role="status">{preview(@typed)}</p>
      <Field label="Note (optional)" name="note" autocomplete="off"/>
      <footer><button class="primary">"Save timings"</button></footer>
    </form>
  }
}

fn preview(typed: Str) -> Text {
  values = micros.read_all(typed) catch _ {
    return "Type or paste a timing for each run: one on each line, or all on one line."
  }

  "{values.size.with_noun("timing", "timings")}, with a median of {figures.time(micros.median(values))}"
}

// Only the person changes `chosen`. A setup that starts while they type is just one more option.
view SetupChoice(lab: List<ShownMachine>, chosen: Int, on.choose: Int) {
  live offered = lab.flat_map(machine => machine.setups).sorted_by(setup => Int(setup.status))

  <label>
    "Setup"
    <select value={chosen} on.change={on.choose(value)}>
      <option value="0">"Select where you measured…"</option>
      for setup in @offered {
        <option value="{setup.id}">"{setup.label} ({setup.status.name})"</option>
      }
    </select>
  </label>
  if @offered.first_where(it => Int(it.id) == chosen) is some(selected) {
    <p class="muted note">{selected.description}</p>
    if selected.status is not :current {
      <p class="alert warning">
        "{selected.label} is no longer in use. Keep it only if that's where you measured."
      </p>
    }
  }
}
