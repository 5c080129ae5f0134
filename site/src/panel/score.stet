// The mixing score, in words.
import ../rules/mixing { Percent }

pub const blended_percent = 70

fn verdict(percent: Percent) -> Str {
  if percent >= blended_percent { "Blended" } else if percent >= 55 { "Streaky" } else { "Sorted" }
}

expect [54, 55, 69, 70].map(percent => verdict(percent))
  == ["Sorted", "Streaky", "Streaky", "Blended"]

pub view Score(percent: Percent?) {
  <p class="score">
    if percent is some(known) {
      <strong>"{known}% mixed"</strong>
      <span>{verdict(known)}</span>
    } else {
      <span>"Nothing to mix"</span>
    }
  </p>
}
