// Every build, in a table.
import icons { Icon }
import locale
import extra/data_table
import ../../src/builds
import ./build_dialogs { AddBuildDialog }
import ./layout { Shell }

view BuildsScreen() at "/builds" in Shell {
  live listed = await Server.builds.list()
  live columns = [
    data_table.column("name", "Build"),
    data_table.column("note", "What changed", sortable: false, cell_class: "wrap"),
    data_table.column("author", "Added by", filter: true),
    data_table.column("added_at", "Added"),
  ]
  live table = data_table.table(@listed, build => "{build.id}", @columns)
  var is_adding = false

  <title>"Builds"</title>
  <header>
    <hgroup><h1>"Builds"</h1><p>"Open one to see where it has been measured."</p></hgroup>
    <button class="primary" on.click={@is_adding = true}>
      <Icon name={icons.plus}/>"Add a build"
    </button>
  </header>
  <data_table.DataTable table={@table} label="All builds" empty="No builds have been added yet.">
    view cell(build, field) {
      match field {
        "name" => <a class="row-link build" href="/builds/{build.id}">{build.name}</a>
        "added_at" => "{locale.moment_date(build.added_at)}"
        else => "{@table.cell_text(build, field)}"
      }
    }
  </data_table.DataTable>
  if @is_adding { <AddBuildDialog on.close={@is_adding = false}/> }
}
