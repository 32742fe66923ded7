// The lab's machines, each with the setup that it has now.
import icons { Icon }
import locale
import ../../src/account
import ../../src/machines { ShownMachine }
import ./layout { Shell }
import ./machine_dialogs { AddMachineDialog }
import ./setup_parts { StatusBadge }

view MachinesScreen() at "/machines" in Shell {
  live listed = await Server.machines.list()
  live is_keeper = await Server.account.is_keeper()
  var is_adding = false

  <title>"Machines"</title>
  <header>
    <hgroup>
      <h1>"Machines"</h1>
      <p>"Whenever a machine changes, the keeper starts a new setup for it."</p>
    </hgroup>
    if @is_keeper {
      <button class="primary" on.click={@is_adding = true}>
        <Icon name={icons.plus}/>"Add a machine"
      </button>
    }
  </header>
  if @listed.is_empty() {
    <p class="empty">
      if @is_keeper {
        "Add the lab's first machine, so that timings can be recorded."
      } else {
        "The keeper hasn't added a machine yet."
      }
    </p>
  }
  <div class="machines">
    for machine in @listed { <MachineCard machine={machine}/> }
  </div>
  if @is_adding { <AddMachineDialog on.close={@is_adding = false}/> }
}

view MachineCard(machine: ShownMachine) {
  latest = machine.setups.first() else return

  <a class="card stack" href="/machines/{machine.id}" aria-label={machine.name}>
    <div class="row">
      <Icon name={icons.server}/>
      <h2>{machine.name}</h2>
      <span class="end"><StatusBadge status={latest.status}/></span>
    </div>
    <p>{latest.description}</p>
    <small class="muted">
      "Setup #{machine.setups.size}, since {locale.moment_date(latest.started_at)}"
    </small>
  </a>
}
