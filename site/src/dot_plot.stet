// One link's timings, as dots. Each link has a scale of its own, so timings from different setups
// never share an axis.
import ../../share/micros { Micros }
import ../../share/samples { Link, Sample }
import ./figures

// The fastest and the slowest of the timings that aren't wild.
data Scale { low: Micros, high: Micros }

pub view DotPlot(link: Link, from: Str, to: Str) {
  live scale = scale_of(link)

  <div class="plot">
    <Strip build={from} sample={link.from} scale={@scale}/>
    <Strip build={to} sample={link.to} scale={@scale}/>
    <div class="strip">
      <small class="axis muted">
        <span>{figures.time(@scale.low)}</span>
        if @scale.high != @scale.low { <span>{figures.time(@scale.high)}</span> }
      </small>
    </div>
  </div>
}

// Draws a dot for each timing, and a bar at the median.
view Strip(build: Str, sample: Sample, scale: Scale) {
  live median = sample.median()

  <div class="strip">
    <span class="build">{build}</span>
    <div
      class="track"
      role="img"
      aria-label="From {figures.time(sample.fastest())} to {figures.time(sample.slowest())}"
    >
      for i, timing in sample.values key i {
        <Mark time={F64(timing)} scale={scale} class="dot" data-tip={figures.time(timing)}/>
      }
      <Mark time={F64(@median)} scale={scale} class="middle"/>
    </div>
    <span class="figure">
      <strong class="median">{figures.time(@median)}</strong>
      <small class="muted">"median of {sample.values.size}"</small>
    </span>
    <OffScale values={sample.values.filter(it => it < scale.low)} class="below"/>
    <OffScale values={sample.values.filter(it => it > scale.high)} class="above"/>
  </div>
}

view Mark(time: F64, scale: Scale, ...span) {
  <span
    class.below={time < F64(scale.low)}
    class.above={time > F64(scale.high)}
    style.left="{position(time, scale).round_to(2)}%"
    ...
  ></span>
}

// What's off the scale is put at its end, and the style sheet moves it beyond.
fn position(time: F64, scale: Scale) -> F64 {
  (low, high) = (F64(scale.low), F64(scale.high))
  if time < low { return 0.0 }
  if time > high { return 100.0 }
  if low == high { 50.0 } else { (time - low) / (high - low) * 100.0 }
}

view OffScale(values: List<Micros>, ...small) {
  (some(low), some(high)) = (values.min(), values.max()) else return
  <small class="wild warning" ...>
    "Off the scale: "
    if values.size > 1 { "{values.size} timings, " }
    {figures.time(low)}
    if high != low { " to {figures.time(high)}" }
  </small>
}

// Half of each build's timings stay on the scale, so a build that's simply far slower isn't wild.
fn scale_of(link: Link) -> Scale {
  all = link.from.values + link.to.values
  center = F64(micros.median(all))
  (from, to) = (distances(link.from.values, center), distances(link.to.values, center))
  both = distances(all, center)
  ordinary = [
    from[(from.size - 1) / 2],
    to[(to.size - 1) / 2],
    both[both.size * 3 / 4 - 1],
    both.first_where(it => it > 0.0) else 0.0,
  ]
  limit = 3.0 * (ordinary.max() else never)
  kept = all.filter(it => (F64(it) - center).abs() <= limit)
  Scale { low: kept.min() else never, high: kept.max() else never }
}

// The nearest comes first.
fn distances(values: [Micros], center: F64) -> List<F64> {
  values.map(it => (F64(it) - center).abs()).sorted()
}
