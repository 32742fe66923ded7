// One build, and where it has been measured.
import locale
import ../../share/values { BuildId }
import ../../src/builds
import ./build_dialogs { EditBuildDialog }
import ./layout { Shell }

view BuildScreen(id: BuildId) at "/builds/{id}" in Shell {
  live build = await Server.builds.one(id)

  // Only the dialog needs this, so it isn't awaited.
  live may_rename = Server.builds.may_rename(id)
  var is_editing = false

  <title>{@build.name}</title>
  <header>
    <hgroup>
      <h1 class="build">{@build.name}</h1>
      <p>"Added {locale.moment_date(@build.added_at)} by {@build.author}"</p>
    </hgroup>
    <div class="row">
      if @build.may_edit { <button on.click={@is_editing = true}>"Edit"</button> }
      <a class="button" href="/log?filter=build:{id}">"See its timings"</a>
      <a class="button primary" href="/record?build={@build.name}">"Record timings"</a>
    </div>
  </header>
  if not @build.note.is_blank() { <p class="note">{@build.note}</p> }
  if @is_editing {
    <EditBuildDialog
      build={@build}
      is_name_fixed={@may_rename == false}
      on.close={@is_editing = false}
    />
  }
}
