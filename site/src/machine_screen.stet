// One machine, and each setup that it has had.
import icons { Icon }
import locale
import widgets/menus
import ../../share/values { MachineId }
import ../../src/account
import ../../src/machines { ShownMachine }
import ../../src/setups { ShownSetup }
import ./layout { Shell }
import ./machine_dialogs { CorrectSetupDialog, NewSetupDialog, RenameMachineDialog }
import ./setup_parts { StatusBadge }

view MachineScreen(id: MachineId) at "/machines/{id}" in Shell {
  live machine = await Server.machines.one(id)
  live is_keeper = await Server.account.is_keeper()

  <title>{@machine.name}</title>
  <header>
    <hgroup>
      <h1>{@machine.name}</h1>
      <p>
        "{@machine.setups.size.with_noun("setup", "setups")} so far. Timings are only comparable within one."
      </p>
    </hgroup>
    if @is_keeper { <KeeperActions machine={@machine}/> }
  </header>
  <ol class="history">
    for setup in @machine.setups { <SetupEntry setup={setup} may_correct={@is_keeper}/> }
  </ol>
}

view KeeperActions(machine: ShownMachine) {
  var is_starting = false
  var is_renaming = false

  <div class="row">
    if not machine.is_retired {
      <button class="primary" on.click={@is_starting = true}>
        <Icon name={icons.wrench}/>"Start a new setup"
      </button>
    }
    <menus.Menu class="icon" aria-label="More actions">
      view label() { <Icon name={icons.ellipsis}/> }
      <menus.MenuItem on.click={@is_renaming = true}>"Rename"</menus.MenuItem>
      <menus.MenuItem on.click={Server.machines.set_retired(machine.id, not machine.is_retired)}>
        if machine.is_retired { "Put back in use" } else { "Retire" }
      </menus.MenuItem>
    </menus.Menu>
  </div>
  if @is_starting and machine.setups.first() is some(latest) {
    <NewSetupDialog replaced={latest} on.close={@is_starting = false}/>
  }
  if @is_renaming {
    <RenameMachineDialog machine={machine} on.close={@is_renaming = false}/>
  }
}

view SetupEntry(setup: ShownSetup, may_correct: Bool) {
  var is_correcting = false

  <li class="columns" class.current={setup.status is :current}>
    <div class="stack about">
      <div class="row"><h2>{setup.label}</h2><StatusBadge status={setup.status}/></div>
      <p class="description">{setup.description}</p>
      <small class="muted">"Started {locale.date_time(setup.started_at)} by {setup.keeper}"</small>
      if may_correct {
        <button
          class="link"
          aria-label="Correct the description of {setup.label}"
          on.click={@is_correcting = true}
        >
          "Correct the description"
        </button>
      }
    </div>
    if @is_correcting {
      <CorrectSetupDialog setup={setup} on.close={@is_correcting = false}/>
    }
  </li>
}
