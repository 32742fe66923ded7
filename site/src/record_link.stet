// A button that leads to the form with a build and a setup selected, and then back to a comparison.
import ../../src/answers { Comparison }
import ../../src/setups { ShownSetup }

pub view RecordLink(pair: Comparison, build: Str, setup: ShownSetup, is_primary: Bool) {
  <a
    class="button"
    class.primary={is_primary}
    aria-label="Record {build} on {setup.label}"
    href="/record?build={build}&setup={setup.id}&baseline={pair.from_id}&candidate={pair.to_id}"
  >
    "Record {build}"
  </a>
}
