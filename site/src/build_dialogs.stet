// The forms that add a build and edit one.
import editing { Draft }
import router
import ../../src/builds { Details, ShownBuild }
import ./form_dialog { DialogButtons, FormDialog }
import ./layout { Field }

pub view AddBuildDialog(on.close) {
  var draft = Draft<Details>.blank()

  <FormDialog title="Add a build" on.close={on.close()}>
    <form
      edits={edit @draft}
      key={1}
      on.submit={
        id = await Server.builds.add(form)
        router.push("/builds/{id}")
      }
    >
      <BuildFields details={edit @draft}/>
      <DialogButtons accept="Add build" on.cancel={on.close()}/>
    </form>
  </FormDialog>
}

pub view EditBuildDialog(build: ShownBuild, is_name_fixed: Bool, on.close) {
  var draft = Draft.of(Details { name: build.name, note: build.note })

  // A name that was typed before it became fixed stays open, so that it can be put back.
  live is_locked = is_name_fixed and @draft.name.text() == build.name

  <FormDialog title="Edit this build" on.close={on.close()}>
    <form
      edits={edit @draft}
      key={build.id}
      on.submit={
        await Server.builds.update(build.id, form)
        on.close()
      }
    >
      if is_name_fixed {
        <p class="muted note" role="status">
          "The name is fixed as {build.name}, since someone else has recorded timings for this build. A keeper can change it."
        </p>
      }
      <BuildFields details={edit @draft} is_name_locked={@is_locked}/>
      <DialogButtons accept="Save" on.cancel={on.close()}/>
    </form>
  </FormDialog>
}

view BuildFields(edit details: Draft<Details>, is_name_locked: Bool = false) {
  <Field
    label="Name"
    value={edit @details.name}
    required
    readonly={is_name_locked}
    autocomplete="off"
    placeholder="A version or a commit"
  />
  <label>"What changed" <textarea value={edit @details.note}></textarea></label>
}
