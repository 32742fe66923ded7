// One build, and where it has been measured.
import locale
import ../../share/values { BuildId }
import ../../src/builds
import ../../src/typical_times { Typical }
import ./build_dialogs { EditBuildDialog }
import ./figures
import ./layout { Shell }
import ./setup_parts { StatusBadge }

view BuildScreen(id: BuildId) at "/builds/{id}" in Shell {
  live build = await Server.builds.one(id)
  live times = await Server.typical_times.of_build(id)

  // Only the dialog needs this, so it isn't awaited.
  live may_rename = Server.builds.may_rename(id)
  var is_editing = false

  <title>{@build.name}</title>
  <header>
    <hgroup>
      <h1 class="build">{@build.name}</h1>
      <p>"Added {locale.moment_date(@build.added_at)} by {@build.author}"</p>
    </hgroup>
    <div class="row">
      if @build.may_edit { <button on.click={@is_editing = true}>"Edit"</button> }
      <a class="button" href="/log?filter=build:{id}">"See its timings"</a>
      <a class="button primary" href="/record?build={@build.name}">"Record timings"</a>
    </div>
  </header>
  if not @build.note.is_blank() { <p class="note">{@build.note}</p> }
  <h2>"Typical time"</h2>
  if @times.is_empty() { <p class="empty">{figures.not_measured}</p> }
  if @times.size > 1 {
    <p class="muted">"Each setup has its own, since timings are only comparable within one."</p>
  }
  for typical in @times key typical.setup.id { <TypicalCard typical={typical}/> }
  if @is_editing {
    <EditBuildDialog
      build={@build}
      is_name_fixed={@may_rename == false}
      on.close={@is_editing = false}
    />
  }
}

view TypicalCard(typical: Typical) {
  Typical { setup, median, count, fastest, slowest } = typical

  <div class="card stack typical">
    <div class="row">
      <h3><a href="/machines/{setup.machine_id}">{setup.label}</a></h3>
      <StatusBadge status={setup.status}/>
    </div>
    <strong class="median">{figures.time(median)}</strong>
    <p class="muted">
      "From {count.with_noun("timing", "timings")}"
      if fastest != slowest { ", {figures.time(fastest)} to {figures.time(slowest)}" }
    </p>
  </div>
}
