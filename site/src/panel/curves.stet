// The chart of score against turns, for one trial and its rivals.
import ../rules/logbook { blended_percent }
import ../rules/mixing { Percent }
import ../rules/trial { scores_in_trial, scores_per_turn, turns_in_trial }
import ./trials { Curve }

// The labels are in a column to the right of the plot, which is just tall enough for eleven.
const plot_top = 10
const plot_bottom = 130
const label_height = 12
const label_left = 250

fn x_of(index: Int) -> Int { 32 + 2 * index }

fn y_of(percent: Int) -> Int { plot_bottom - (plot_bottom - plot_top) * percent / 100 }

fn line_through(scores: [Percent]) -> Text {
  List.filled_by(scores.size, i => "{x_of(i)},{y_of(scores[i])}").join(" ")
}

expect line_through([100, 75, 0]) == "32,10 34,40 36,130"

// A golden angle apart, the hues of rows that are listed together are seldom alike.
pub fn hue_of(number: Int) -> Int { (number * 137 + 60) % 360 }

// Moves labels apart, which are in order from the top, so that each can be read.
fn spread(wanted: [Int]) -> List<Int> {
  var placed = List<Int>(), highest = plot_top
  for i, y in wanted {
    lowest = plot_bottom - (wanted.size - 1 - i) * label_height
    placed.push(min(max(y, highest), lowest))
    highest = placed[i] + label_height
  }

  placed
}

expect spread([20, 21, 80, 130, 130]) == [20, 32, 80, 118, 130]

test "up to eleven labels stay apart, and beside the plot" (scores: List<Percent>) {
  placed = spread(scores[..min(scores.size, 11)].map(score => y_of(score)).sorted())
  for i, y in placed {
    expect 10 <= y <= 130 and (i == 0 or y - placed[i - 1] >= 12)
  }
}

fn end_of(curve: Curve) -> Int { y_of(curve.scores.last() else panic("a curve has a score")) }

fn label_of(curve: Curve) -> Text {
  if curve.number is some(number) { "{number}" } else { "Now" }
}

pub view Curves() {
  live by_height = trials.curves.sorted_by(curve => (end_of(curve), curve.number else 0))
  live label_ys = spread(@by_height.map(end_of))
  live names = trials.curves.map(label_of).join(", ")

  if trials.curves.is_empty() { return }
  <svg
    class="curves"
    viewBox="0 0 276 150"
    role="img"
    aria-label="Score against turns, for trials {@names}"
  >
    for turns in 0..=turns_in_trial {
      x = x_of(turns * scores_per_turn)
      <line x1={x} x2={x} y1={plot_top} y2={plot_bottom}/>
      <text x={x} y="141" text-anchor="middle">"{turns}"</text>
    }
    <text x="241" y="141">"turns"</text>
    for percent in [0, blended_percent, 100] {
      <g class.blended={percent == blended_percent}>
        <line x1={x_of(0)} x2={x_of(scores_in_trial - 1)} y1={y_of(percent)} y2={y_of(percent)}/>
        <text x={x_of(0) - 3} y={y_of(percent)} text-anchor="end">"{percent}%"</text>
      </g>
    }
    for i, curve in @by_height key i {
      <Line curve={curve} label_y={@label_ys[i]}/>
    }
  </svg>
}

view Line(curve: Curve, label_y: Int) {
  (x, y) = (x_of(curve.scores.size - 1), end_of(curve))

  <g
    class="curve"
    class.shown={curve.is_shown}
    style.color="hsl({hue_of(curve.number else 0)} 75% {if curve.number is none { 100 } else { 70 }}%)"
  >
    <polyline class="scores" points={line_through(curve.scores)}/>
    <circle cx={x} cy={y} r="2"/>
    <polyline
      class="pointer"
      points="{x},{y} {x_of(scores_in_trial)},{y} {label_left - 2},{label_y}"
    />
    <text x={label_left} y={label_y}>{label_of(curve)}</text>
  </g>
}
