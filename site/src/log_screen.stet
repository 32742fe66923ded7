// Every timing, with buttons to withdraw and restore them.
import locale
import extra/data_table { FilterOption, Query }
import ../../src/builds
import ../../src/log { Entry }
import ../../src/timings
import ./figures
import ./layout { Shell }

view LogScreen(
  edit search: Text = "",
  edit filter: Text = "",
  edit sort: Text = "",
  edit page: Int = 1,
  edit page_size: Int = 25,
) at "/log" in Shell {
  live known = await Server.builds.list()
  live found = await Server.log.page(Query {
    search: @search,
    filter: @filter,
    sort: @sort,
    page: @page,
    page_size: @page_size,
  })

  live query = Query {
    search: @search,
    filter: @filter,
    sort: @sort,
    page: @page,
    page_size: @page_size,
  }

  live build_options = @known.map(build => FilterOption { value: "{build.id}", label: build.name })
  live columns = [
    data_table.column("build", "Build", sortable: false, options: @build_options),
    data_table.column("setup", "Setup", sortable: false),
    data_table.column("micros", "Time", sortable: false),
    data_table.column("author", "By", sortable: false, cell_class: "wrap"),
    data_table.column("recorded_at", "Recorded"),
    data_table.column("standing", "Status", sortable: false, filter: true),
    data_table.actions_column("Actions", width: 110),
  ]
  live table = data_table.table(
    @found.rows,
    entry => "{entry.id}",
    @columns,
    @query,
    default_sort: "-recorded_at",
    server_total: @found.total,
    is_loading: @found.query != @query,
    on.query: (@search, @filter, @sort, @page, @page_size) = value.parts(),
  )

  <title>"Log"</title>
  <header>
    <hgroup><h1>"Log"</h1><p>"A withdrawn timing stays here, but no longer counts."</p></hgroup>
  </header>
  <data_table.DataTable table={@table} label="Timings" empty="No timings have been recorded yet.">
    view cell(entry, field) { <Cell entry={entry} field={field}/> }
  </data_table.DataTable>
}

view Cell(entry: Entry, field: Str) {
  match field {
    "build" => <a class="build" href="/builds/{entry.build_id}">{entry.build}</a>
    "setup" => <a href="/machines/{entry.machine_id}">{entry.setup}</a>
    "micros" => <span class="number time">{figures.time(entry.micros)}</span>
    "author" => <div>{entry.author}<div><small class="muted note">{entry.note}</small></div></div>
    "recorded_at" => "{locale.date_time(entry.recorded_at)}"
    "standing" => if entry.withdrawn_by is some(name) {
      <span class="badge warning">"Withdrawn by {name}"</span>
    } else {
      "Counted"
    }
    else => if entry.may_change { <WithdrawButton entry={entry}/> }
  }
}

view WithdrawButton(entry: Entry) {
  live counts = entry.standing is :counted
  live verb = if @counts { "Withdraw" } else { "Restore" }

  <button
    class="ghost small"
    aria-label="{@verb} {figures.time(entry.micros)} of {entry.build}"
    on.click={await Server.timings.set_withdrawn(entry.id, @counts)}
  >
    {@verb}
  </button>
}
