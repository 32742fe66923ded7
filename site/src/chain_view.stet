// A comparison's answer, the chain that it came from, and the timings behind each link.
import ../../share/samples { chain_ratio }
import ../../src/answers { Advice, Comparison, Step, Verdict }
import ../../src/margins { Badge }
import ./dot_plot { DotPlot }
import ./figures
import ./record_link { RecordLink }
import ./setup_parts { StatusBadge }

table look_of(badge: Badge) -> (Str, Literal) {
  :too_few   => ("Too few timings", "warning")
  :faster    => ("Faster", "success")
  :slower    => ("Slower", "danger")
  :no_change => ("No change", "muted")
  :too_close => ("Too close to call", "warning")
}

pub view Chain(pair: Comparison, steps: List<Step>, verdict: Verdict) {
  live ratio = chain_ratio(steps.map(step => step.link))

  (label, tone) = look_of(verdict.badge)

  <div class="card stack outcome">
    <div class="row badges">
      <span class="badge {tone}">{label}</span>
      if steps.any(step => step.others.any(other => other.disagrees)) {
        <span class="badge warning">"Another setup disagrees"</span>
      }
    </div>
    <h2 class="verdict">
      "{pair.to} takes "
      <span class={if verdict.badge is :faster | :slower { tone }}>
        if verdict.badge is :no_change { {figures.same_time} } else { {figures.difference(@ratio)} }
      </span>
      " {pair.from}"
    </h2>
    if verdict.range is not none { <p class="range">{figures.likely(verdict.range)}</p> }
    if verdict.is_widened_by_rounding {
      <p class="muted rounding">
        "Rounded timings widen this range. Enter more decimals if you have them."
      </p>
    }
    <ol class="chain" aria-label="The chain">
      <li class="build">{pair.from}</li>
      for step in steps key step.setup.id {
        <li class="hop">
          <strong>{figures.times(step.link.ratio())}</strong><small>{step.setup.label}</small>
        </li>
        <li class="build">{step.to}</li>
      }
    </ol>
    <p class="muted">
      "{figures.times(@ratio)} overall, "
      if steps.size == 1 {
        "from a setup that measured both."
      } else {
        "by a shortest chain, of {steps.size} links. No setup measured both."
      }
    </p>
    <NextStep pair={pair} advice={verdict.advice}/>
  </div>
  <h2>"The timings behind it"</h2>
  for step in steps key step.setup.id { <Evidence step={step}/> }
}

view NextStep(pair: Comparison, advice: Advice) {
  match advice {
    :not_needed => {}
    :no_machine => <p class="next advice">
      "No machine is in use. Ask the keeper for one, and measure both builds on it."
    </p>
    :measure(setup, wanted) => {
      <div class="next row">
        <p>
          <small class="muted">"New timings to take"</small>
          <strong class="advice">
            "{wanted.map(it => "{it.count} of {it.build}").join(" and ")} on {setup.label}"
          </strong>
        </p>
        for i, it in wanted key i {
          <RecordLink pair={pair} build={it.build} setup={setup} is_primary={i == 0}/>
        }
      </div>
    }
  }
}

view Evidence(step: Step) {
  <div class="card stack outcome">
    <div class="row">
      <h3><a href="/machines/{step.setup.machine_id}">{step.setup.label}</a></h3>
      <StatusBadge status={step.setup.status}/>
      <span class="muted note">{step.setup.description}</span>
    </div>
    <DotPlot link={step.link} from={step.from} to={step.to}/>
    <p class="row">
      <strong>{figures.times(step.link.ratio())}</strong>
      <span class="link-range" class.warning={step.range is none}>
        {figures.likely(step.range)}
      </span>
    </p>
    if not step.others.is_empty() { <OtherSetups step={step}/> }
  </div>
}

view OtherSetups(step: Step) {
  <div class="others">
    <h4>"Other setups that measured both"</h4>
    <ul class="list">
      for other in step.others key other.setup.id {
        <li>
          <div>
            <span class="row">
              <a href="/machines/{other.setup.machine_id}">{other.setup.label}</a>
              if other.disagrees { <span class="badge warning">"Disagrees"</span> }
            </span>
            <small>{figures.likely(other.range)}</small>
          </div>
          <strong>{figures.times(other.ratio)}</strong>
        </li>
      }
    </ul>
    if step.others_left_out > 0 { <p class="muted">"And {step.others_left_out} more"</p> }
  </div>
}
