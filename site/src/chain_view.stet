// A comparison's answer, the chain that it came from, and the timings behind each link.
import ../../share/samples { Link, Sample, chain_ratio }
import ../../src/comparisons { Comparison, Step }
import ./figures
import ./setup_parts { StatusBadge }

pub view Chain(pair: Comparison, steps: List<Step>) {
  live ratio = chain_ratio(steps.map(step => step.link))
  live direction = figures.direction(@ratio)

  <div class="card stack">
    <div><span class="badge {@direction.tone}">{@direction.label}</span></div>
    <h2 class="verdict">
      "{pair.to} takes " <span class={@direction.tone}>{difference(@ratio)}</span> " {pair.from}"
    </h2>
    <ol class="chain" aria-label="The chain">
      <li class="build">{pair.from}</li>
      for step in steps key step.setup.id {
        <li class="hop">
          <strong>"×{step.link.ratio().to_fixed(3)}"</strong><small>{step.setup.label}</small>
        </li>
        <li class="build">{step.to}</li>
      }
    </ol>
    <p class="muted">
      "×{@ratio.to_fixed(3)} overall, "
      if steps.size == 1 {
        "from a setup that measured both."
      } else {
        "by a shortest chain, of {steps.size} links. No setup measured both."
      }
    </p>
  </div>
  <h2>"The timings behind it"</h2>
  for step in steps key step.setup.id { <Evidence step={step}/> }
}

fn difference(ratio: F64) -> Text {
  match figures.direction(ratio) {
    :faster => "{figures.percent_off(ratio)} less time than"
    :level => "about the same time as"
    :slower => "{figures.percent_off(ratio)} more time than"
  }
}

view Evidence(step: Step) {
  <div class="card stack">
    <div class="row">
      <h3><a href="/machines/{step.setup.machine_id}">{step.setup.label}</a></h3>
      <StatusBadge status={step.setup.status}/>
      <span class="muted note">{step.setup.description}</span>
    </div>
    <Strip build={step.from} sample={step.link.from} link={step.link}/>
    <Strip build={step.to} sample={step.link.to} link={step.link}/>
    if caution(step.link) is some(words) { <small class="warning caution">{words}</small> }
  </div>
}

fn caution(link: Link) -> Text? {
  if link.support() == 1 { return "A median here rests on a single timing." }
  overlaps = link.from.fastest() <= link.to.slowest() and link.to.fastest() <= link.from.slowest()
  if overlaps {
    "These builds' timings overlap, so their difference may be noise."
  } else {
    none
  }
}

// Draws a dot for each timing, and a bar at the median.
view Strip(build: Str, sample: Sample, link: Link) {
  <div class="strip">
    <span class="build">{build}</span>
    <div
      class="track"
      role="img"
      aria-label="From {figures.time(sample.fastest())} to {figures.time(sample.slowest())}"
    >
      for i, timing in sample.values key i {
        <span
          class="dot"
          style.left="{position(F64(timing), link)}%"
          data-tip={figures.time(timing)}
        ></span>
      }
      <span class="middle" style.left="{position(F64(sample.median()), link)}%"></span>
    </div>
    <span class="figure">
      <strong class="median">{figures.time(sample.median())}</strong>
      <small class="muted">"median of {sample.values.size}"</small>
    </span>
  </div>
}

// Each link has a scale of its own, so timings from different setups never share an axis.
fn position(time: F64, link: Link) -> Int {
  low = F64(min(link.from.fastest(), link.to.fastest()))
  high = F64(max(link.from.slowest(), link.to.slowest()))
  if low == high {
    50
  } else {
    ((time - low) / (high - low) * 100.0).round().to_int_clamped(0, 100)
  }
}
