// What's shown in place of an answer when no chain joins two builds.
import ../../src/answers { Comparison, Suggestion }
import ./record_link { RecordLink }

pub view Gap(pair: Comparison, suggestions: List<Suggestion>) {
  <div class="card stack outcome">
    <div><span class="badge warning">"Not comparable yet"</span></div>
    <h2>"Nothing links {pair.from} and {pair.to}"</h2>
    <p class="muted">
      if suggestions.is_empty() {
        "No machine is in use. Ask the keeper for one, and measure both builds on it."
      } else {
        "No setup measured both, and no chain of builds joins them. Any one of these would bridge the gap."
      }
    </p>
    <ul class="list">
      for i, suggestion in suggestions key suggestion.setup.id {
        <SuggestionRow pair={pair} suggestion={suggestion} is_best={i == 0}/>
      }
    </ul>
  </div>
}

view SuggestionRow(pair: Comparison, suggestion: Suggestion, is_best: Bool) {
  <li>
    <div>
      <strong class="suggestion">
        "Measure {suggestion.builds.join(" and ")} on {suggestion.setup.label}"
      </strong>
      <small>
        if suggestion.length == 1 {
          "Gives a direct comparison"
        } else {
          "Gives a chain of {suggestion.length} links"
        }
      </small>
    </div>
    for build in suggestion.builds {
      <RecordLink pair={pair} build={build} setup={suggestion.setup} is_primary={is_best}/>
    }
  </li>
}
