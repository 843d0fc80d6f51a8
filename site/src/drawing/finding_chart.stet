// The chance of finding a bird that's here, against the length of the walk.
import ../rules/detection { Detection }

const hours = 4
const minutes_per_point = 5

// The curve is measured in minutes across, and in percent down from certainty.
fn curve(detection: Detection) -> Text {
  var points = List<Text>()
  for minutes in 0..=hours * 60 by minutes_per_point {
    points.push("{minutes},{(100.0 * detection.chance_of_missing(minutes)).to_fixed(1)}")
  }

  points.join(" ")
}

pub view FindingChart(detection: Detection) {
  <div class="chart">
    <svg role="img" aria-label="The chance of finding it on walks of up to {hours} hours">
      for percent in [0, 50, 90] {
        <line class="grid" x2="100%" y1="{100 - percent}%" y2="{100 - percent}%"/>
        <text class="side" x="-6" y="{100 - percent}%">"{percent}%"</text>
      }
      for hour in 1..hours {
        <text class="foot" x="{hour * 100 / hours}%" y="100%" dy="16">"{hour} h"</text>
      }
      <svg viewBox="0 0 {hours * 60} 100" preserveAspectRatio="none">
        <polygon class="area" points="{curve(detection)} {hours * 60},100"/>
        <polyline class="curve" points={curve(detection)}/>
      </svg>
    </svg>
  </div>
}
