// The lab's machines.
import ../../src/account
import ../../src/machines
import ./layout { Field, Shell }

view MachinesScreen() at "/" in Shell {
  live listed = await Server.machines.list()
  live is_keeper = await Server.account.is_keeper()

  <header>
    <h1>"Machines"</h1>
  </header>
  <ul class="list">
    for machine in @listed { <li>{machine.name}</li> }
  </ul>
  if @is_keeper {
    <form
      on.submit={
        _ = await Server.machines.add(form)
        form.reset()
      }
    >
      <Field label="Name" name="name" required/>
      <button class="primary">"Add machine"</button>
    </form>
  }
}
