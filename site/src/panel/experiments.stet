// Settings that are worth watching. Each sets the beads, the speed and the paddles at once.
import ../rules/drive { Drive, Notch }
import ../rules/filling { FillPercent, Recipe, SharePercent }
import ../rules/paddles
import ./hopper
import ./motor
import ./trials
import ./workshop

table Experiment | title: Str | fill: FillPercent | small: SharePercent | notch: Notch {
  petals         | "Petals"   | 55                | 45                  | 4
  core           | "Core"     | 42                | 35                  | 7
  sun            | "Sun"      | 80                | 35                  | 7
  mill           | "Mill"     | 35                | 45                  | 8
  storm          | "Storm"    | 30                | 45                  | 15
}

table hint(experiment: Experiment) -> Str {
  :petals => "Slow, and just over half full. A core forms, and then opens into petals."
  :core   => "Small beads drop out of the slide early, so they gather in the middle."
  :sun    => "The middle never reaches the sliding layer, so it stays as it was poured."
  :mill   => "Scoops lift the beads and shower them, until two layers become a blend."
  :storm  => "This fast, the beads are thrown, and have little time to sift."
}

fn start(experiment: Experiment) {
  is_mill = experiment == :mill
  trials.abandon(:experiment)

  // The paddles go in first, since the beads are laid around them.
  workshop.fit_only(if is_mill { paddles.scoops() } else { [] })
  hopper.fill_with(Recipe { fill: experiment.fill, small: experiment.small, is_layered: is_mill })
  motor.set(Drive { notch: experiment.notch }, paused: false)
}

pub view Controls() {
  <div class="buttons" role="group" aria-label="Experiments">
    for experiment in Experiment.all {
      <button data-tip={hint(experiment)} on.click={start(experiment)}>{experiment.title}</button>
    }
  </div>
}
