// The forms that add a build and edit one.
import editing { Draft }
import router
import ../../src/builds { Details, ShownBuild }
import ./form_dialog { DialogButtons, FormDialog }
import ./layout { Field }

pub view AddBuildDialog(on.close) {
  var draft = Draft<Details>.blank()

  <FormDialog title="Add a build" on.close={on.close()}>
    <form
      edits={edit @draft}
      key={1}
      on.submit={
        id = await Server.builds.add(form)
        router.push("/builds/{id}")
      }
    >
      <BuildFields details={edit @draft}/>
      <DialogButtons accept="Add build" on.cancel={on.close()}/>
    </form>
  </FormDialog>
}

pub view EditBuildDialog(build: ShownBuild, on.close) {
  var draft = Draft.of(Details { name: build.name, note: build.note })

  <FormDialog title="Edit this build" on.close={on.close()}>
    <form
      edits={edit @draft}
      key={build.id}
      on.submit={
        await Server.builds.update(build.id, form)
        on.close()
      }
    >
      <BuildFields details={edit @draft}/>
      <DialogButtons accept="Save" on.cancel={on.close()}/>
    </form>
  </FormDialog>
}

view BuildFields(edit details: Draft<Details>) {
  <Field
    label="Name"
    value={edit @details.name}
    required
    autocomplete="off"
    placeholder="A version or a commit"
  />
  <label>"What changed" <textarea value={edit @details.note}></textarea></label>
}
