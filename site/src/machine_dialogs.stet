// The keeper's forms.
import calls
import editing { Draft }
import router
import ../../src/machines { ShownMachine }
import ../../src/setups { ShownSetup }
import ./form_dialog { DialogButtons, FormDialog }
import ./layout { Field }

pub view AddMachineDialog(on.close) {
  <FormDialog title="Add a machine" on.close={on.close()}>
    <form
      on.submit={
        id = await Server.machines.add(form)
        router.push("/machines/{id}")
      }
    >
      <Field label="Name" name="name" required autocomplete="off"/>
      <label>
        "How is it set up?"
        <textarea
          name="description"
          required
          placeholder="CPU, kernel, network card, BIOS settings…"
        ></textarea>
      </label>
      <DialogButtons accept="Add machine" on.cancel={on.close()}/>
    </form>
  </FormDialog>
}

pub view NewSetupDialog(replaced: ShownSetup, on.close) {
  live decision = calls.deciding_on(replaced)

  <FormDialog title="Start a new setup" on.close={on.close()}>
    <form
      on.submit={
        _ = await Server.setups.start(@decision.seen, form)
        on.close()
      }
    >
      <p>"This replaces " <strong>{replaced.label}</strong> ": {replaced.description}"</p>
      <label>"What has changed?" <textarea name="description" required></textarea></label>
      <p class="muted">
        "Timings on the new setup will never be compared directly with earlier ones. This can't be undone."
      </p>
      <DialogButtons accept="Start setup" on.cancel={on.close()}/>
    </form>
  </FormDialog>
}

pub view RenameMachineDialog(machine: ShownMachine, on.close) {
  var draft = Draft.of(machine.name)

  <FormDialog title="Rename this machine" on.close={on.close()}>
    <form
      edits={edit @draft}
      key={machine.id}
      on.submit={
        await Server.machines.rename(machine.id, form)
        on.close()
      }
    >
      <Field label="Name" value={edit @draft} required autocomplete="off"/>
      <DialogButtons accept="Save" on.cancel={on.close()}/>
    </form>
  </FormDialog>
}

pub view CorrectSetupDialog(setup: ShownSetup, on.close) {
  var draft = Draft.of(setup.description)

  <FormDialog title="Correct {setup.label}" on.close={on.close()}>
    <form
      edits={edit @draft}
      key={setup.id}
      on.submit={
        await Server.setups.correct(setup.id, form)
        on.close()
      }
    >
      <label>"Description" <textarea value={edit @draft} required></textarea></label>
      <p class="muted">"If the machine itself has changed, start a new setup instead."</p>
      <DialogButtons accept="Save" on.cancel={on.close()}/>
    </form>
  </FormDialog>
}
