// A comparison's dot plots, as the page draws them. site/src/dot_plot.tests has more on their
// scales.
import test_tabs { css }
import server/scenarios
import ./lab { Lab, about, against_v1, fresh_lab, measure, measure_both }
import ./main { play }

with scenarios

test "the plot keeps the ordinary timings apart, and shows the wild one" with test_tabs {
  play(() => {
    Lab { keeper, osprey, .. } = fresh_lab(build_count: 3)
    measure_both(keeper, osprey, about(100), "108 109 110 111 500")
    tab = against_v1(keeper, 2)
    expect tab.texts(css(".axis span")) == ["98 µs", "111 µs"]
    expect tab.texts(css(".wild")) == ["Off the scale: 500 µs"]
    for width in [1280, 360] {
      tab.resize(width, 800)
      dots = tab.bounding_boxes(css(".dot"))
      expect dots.size == 10
      for i in 1..10 { expect dots[i].x >= dots[i - 1].x + dots[i - 1].width }
    }
  })
}

test "wild timings are counted at each end, and a plot of one value has one label" with test_tabs {
  play(() => {
    Lab { keeper, osprey, heron, .. } = fresh_lab(build_count: 3)
    measure_both(keeper, osprey, about(100, times: 2), "400 1 500 {about(110)}")
    for build in ["v2", "v3"] { measure(keeper, heron, build, "7.5") }
    tab = against_v1(keeper, 3)
    expect tab.texts(css(".axis span")) == ["98 µs", "112 µs", "7.5 µs"]
    expect tab.texts(css(".wild.below")) == ["Off the scale: 1 µs"]
    expect tab.texts(css(".wild.above")) == ["Off the scale: 2 timings, 400 µs to 500 µs"]
    expect (tab.count(css(".dot.below")), tab.count(css(".dot.above"))) == (1, 2)
  })
}

// Three quarters of ten is rounded down to seven. Eight would take in 105, and leave none wild.
test "three timings in ten can be wild" with test_tabs {
  play(() => {
    Lab { ann, heron, .. } = fresh_lab()
    measure_both(ann, heron, "100 100.1 100.2 100.3 105", "100 100.1 100.2 105 105")
    tab = against_v1(ann, 2)
    expect tab.texts(css(".axis span")) == ["100 µs", "100.3 µs"]
    expect tab.texts(css(".strip :is(.build, .wild)"))
      == ["v1", "Off the scale: 105 µs", "v2", "Off the scale: 2 timings, 105 µs"]
  })
}
