// What the preview shows of the next beat, spoken for someone who can't see it.
import ./game
import ./performance { Performance }

pub view Forecast() {
  <p class="sr-only" id="forecast" role="status">{forecast(game.performance)}</p>
}

// The sounding beat comes first, if a wait would change it.
fn forecast(performance: Performance) -> Text {
  now = performance.beat
  next = now + 1
  if next < performance.opening { return "" }

  verdicts = performance.verdicts()
  coming = verdicts.get(next) else return ""
  waited = performance.verdicts_after_wait() else return "Beat {next + 1}: {coming.name}."
  beats: List<Int> = if waited[now] == verdicts[now] { [next] } else { [now, next] }
  beats
    .map(beat => "Beat {beat + 1}: {verdicts[beat].name}, or {waited[beat].name} if you wait.")
    .join(" ")
}
