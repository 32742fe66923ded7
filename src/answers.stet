// The answer to a comparison, as the page gets it.
import ../share/samples { Link }
import ../share/values { BuildId }
import ./margins { Badge, Range }
import ./setups { ShownSetup }

// `from` and `to` are the names of the link's builds. There's no range with too few timings.
pub data Step {
  link: Link,
  setup: ShownSetup,
  from: Text,
  to: Text,
  range: Range?,
  others: List<OtherSetup>,
  others_left_out: Int,
}

pub data OtherSetup { setup: ShownSetup, ratio: F64, range: Range?, disagrees: Bool }
pub data Wanted { build: Text, count: Int }
pub type Advice = not_needed | no_machine | measure(ShownSetup, List<Wanted>)
pub data Verdict { badge: Badge, range: Range?, is_widened_by_rounding: Bool, advice: Advice }
pub data Suggestion { builds: List<Text>, setup: ShownSetup, length: Int }
pub type Outcome = chain(List<Step>, Verdict) | gap(List<Suggestion>)
pub data Comparison { from_id: BuildId, to_id: BuildId, from: Text, to: Text, outcome: Outcome }
