// Helpers that fill the lab in a scene.
import calls { Seen }
import extra/data_table { Query }
import server/scenarios { TestClient }
import ../share/values { BuildId, MachineId, SetupId }
import ./builds
import ./log { Entry }
import ./machines
import ./setups { ShownSetup }
import ./timings

// A drawn scene on the page can take seconds, so only so many are tried.
pub type Seed = u32 where it < 16

// Returns the new machine's first setup.
pub fn add_machine(keeper: TestClient, name: Str) -> ShownSetup {
  latest_setup(keeper, keeper.send(Server.machines.add(name, "As delivered")))
}

// Returns the setup that takes its place.
pub fn replace_setup(keeper: TestClient, setup: ShownSetup) -> ShownSetup {
  _ = keeper.send(Server.setups.start(Seen.of(setup), "New kernel"))
  latest_setup(keeper, setup.machine_id)
}

pub fn latest_setup(reader: TestClient, machine_id: MachineId) -> ShownSetup {
  copy reader.send(Server.machines.one(machine_id)).setups[0]
}

pub fn add_build(author: TestClient, name: Str) -> BuildId {
  author.send(Server.builds.add(builds.Details { name, note: "" }))
}

pub fn measure(author: TestClient, setup: ShownSetup, build: Str, typed: Str) {
  _ = author.send(Server.timings.record(setup.id, build, typed, ""))
}

// Returns the first page of the log, which has the newest first.
pub fn logged(reader: TestClient) -> List<Entry> { reader.send(Server.log.page(Query {})).rows }
