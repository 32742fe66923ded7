// How a setup is shown, wherever it's mentioned.
import ../../src/setups { SetupStatus }

pub view StatusBadge(status: SetupStatus) {
  match status {
    :current => <span class="badge success">"In use"</span>
    :replaced => <span class="badge">"Replaced"</span>
    :retired => <span class="badge">"Retired"</span>
  }
}
