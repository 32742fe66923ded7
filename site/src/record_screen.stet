// The form where a developer types in timings.
import calls
import router
import widgets/combobox
import widgets/toasts
import ../../share/micros
import ../../share/values { BuildId, Name, Note, SetupId }
import ../../src/builds
import ../../src/machines { ShownMachine }
import ../../src/timings
import ./build_search { is_new, name_contains, named_first }
import ./figures
import ./layout { Field, Shell }
import ./record_choice { last_choice, number_of, setup_with }

// A link may name a build and a setup, and the comparison to go back to after a save. The form's
// own build and setup are in `choice`, and never go in the address.
view RecordScreen(
  edit build: Text? = none,
  edit setup: Int? = none,
  edit chosen: Bool = false,
  baseline: BuildId? = none,
  candidate: BuildId? = none,
) at "/record" in Shell {
  live lab = await Server.machines.list()
  live known = await Server.builds.list()

  var typed = ""

  // What was typed on a page that has fallen behind was for its old choice, so it goes.
  live choice = last_choice(@build, @setup, on.catch_up: @typed = "")
  live found = @known.filter(it => name_contains(it, @choice.build))
  live matches = named_first(@found, @choice.build).map(it => Text(it.name))

  task tidy_address {
    restart on @choice.build, @choice.setup, router.shown_url()

    // If a link's names stayed in the history, going back to it would choose them again.
    (@build, @setup) = (none, none)

    // Nothing reads this flag. It sets the address apart from the navigation's plain /record, so
    // that a click there adds to the history, and Back then stays in the form.
    @chosen = not @choice.build.is_empty() or @choice.setup is not none
  }

  action save(note: Note) {
    skip if running

    name = Name.of(Text(@choice.build.trim()))
      else fail calls.invalid("Enter a build's name, of up to 60 characters.")
    setup_id = @choice.setup else fail calls.invalid("Select the setup that you measured on.")
    _ = await Server.timings.record(setup_id, name, @typed, note)
    @typed = ""
    toasts.show("Recorded for {name}.", kind: :success)
    if baseline is some(from) and candidate is some(to) {
      router.push("/?baseline={from}&candidate={to}")
    }
  }

  <title>"Record timings"</title>
  <header>
    <hgroup>
      <h1>"Record timings"</h1><p>"They stay with the setup that you select, for good."</p>
    </hgroup>
  </header>
  if @lab.is_empty() {
    <p class="empty">"The keeper has to add a machine before timings can be recorded."</p>
  } else {
    <form class="card" key={@choice.form_key} on.submit={save(form)}>
      <label>
        "Build"
        <combobox.Combobox
          aria-label="Build"
          placeholder="Choose one, or type a new name"
          text={@choice.build}
          options={@matches[..min(@matches.size, 30)]}
          on.input={@choice.choose_build(value)}
          on.pick={@choice.choose_build(value)}
        >
          view row(name) { {name} }
        </combobox.Combobox>
      </label>
      if is_new(@known, @choice.build) {
        <p class="alert">"“{@choice.build.trim()}” will be added as a new build."</p>
      }
      <SetupField lab={@lab} selected={@choice.setup} on.choose={@choice.choose_setup(value)}/>
      <label>
        "Timings in microseconds"
        <textarea
          name="timings"
          value={edit @typed}
          required
          placeholder="12.4 12.6 12.5"
        ></textarea>
      </label>
      <p class="muted" role="status">{preview(@typed)}</p>
      <Field label="Note (optional)" name="note" autocomplete="off"/>
      <footer><button class="primary">"Save timings"</button></footer>
    </form>
  }
}

fn preview(typed: Str) -> Text {
  values = micros.read_all(typed) catch _ {
    return "Type or paste a timing for each run: one on each line, or all on one line."
  }

  "{values.size.with_noun("timing", "timings")}, with a median of {figures.time(micros.median(values))}"
}

// Only the person changes `selected`. A setup that starts while they type is just one more option.
view SetupField(lab: List<ShownMachine>, selected: SetupId?, on.choose: SetupId?) {
  live offered = lab.flat_map(machine => machine.setups).sorted_by(setup => Int(setup.status))

  <label>
    "Setup"
    <select value={number_of(selected)} on.change={on.choose(setup_with(value))}>
      <option value="{number_of(none)}">"Select where you measured…"</option>
      for setup in @offered {
        <option value="{setup.id}">"{setup.label} ({setup.status.name})"</option>
      }
    </select>
  </label>
  if @offered.first_where(it => it.id == selected) is some(setup) {
    <p class="muted note">{setup.description}</p>
    if setup.status is not :current {
      <p class="alert warning">
        "{setup.label} is no longer in use. Keep it only if that's where you measured."
      </p>
    }
  }
}
