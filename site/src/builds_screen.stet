// Every build, in a table.
import icons { Icon }
import locale
import extra/data_table
import ../../src/typical_times { Headline }
import ./build_dialogs { AddBuildDialog }
import ./figures
import ./layout { Shell }

view BuildsScreen() at "/builds" in Shell {
  live listed = await Server.typical_times.list()
  live columns = [
    data_table.column("build.name", "Build"),

    // There's no sorting by time, which would rank timings from different setups.
    data_table.column("headline", "Typical time", has_data: false),
    data_table.column("build.note", "What changed", sortable: false, cell_class: "wrap"),
    data_table.column("build.author", "Added by", filter: true),
    data_table.column("build.added_at", "Added"),
  ]
  live table = data_table.table(@listed, row => "{row.build.id}", @columns)
  var is_adding = false

  <title>"Builds"</title>
  <header>
    <hgroup>
      <h1>"Builds"</h1>
      <p>
        "Open one to see where it has been measured. Times are only comparable within one setup."
      </p>
    </hgroup>
    <button class="primary" on.click={@is_adding = true}>
      <Icon name={icons.plus}/>"Add a build"
    </button>
  </header>
  <data_table.DataTable table={@table} label="All builds" empty="No builds have been added yet.">
    view cell(row, field) {
      match field {
        "build.name" => <a class="row-link build" href="/builds/{row.build.id}">{row.build.name}</a>
        "headline" => <TimeCell headline={row.headline}/>
        "build.added_at" => "{locale.moment_date(row.build.added_at)}"
        else => "{@table.cell_text(row, field)}"
      }
    }
  </data_table.DataTable>
  if @is_adding { <AddBuildDialog on.close={@is_adding = false}/> }
}

view TimeCell(headline: Headline?) {
  <div class="headline">
    if headline is some(found) {
      <span class="number">{figures.time(found.median)}</span>
      <small class="muted">
        "on {found.setup}"
        if found.setup_count > 1 { ", newest of {found.setup_count} setups" }
      </small>
    } else {
      <span class="muted">{figures.not_measured}</span>
    }
  </div>
}
