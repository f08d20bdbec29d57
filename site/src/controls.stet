// The buttons that run the machine, and the count of shakes.
import icons { Icon }
import ./experiment { Phase }
import ./run { Run }

table play_label(phase: Phase) -> Str {
  :ready               => "Run"
  :playing             => "Pause"
  :paused              => "Resume"
  :trials or :finished => "Run again"
}

fn describe(run: Run) -> Text {
  if run.has_rung() { return "Rang on {run.shakes}" }
  if run.is_over() { "Silent at {run.shakes}" } else { "Shake {run.shakes}" }
}

pub view Controls() {
  live is_playing = experiment.phase == :playing
  live is_in_trials = experiment.phase == :trials

  <div class="controls">
    <button class="primary" on.click={experiment.play_or_pause()}>
      <Icon name={if @is_playing { icons.pause } else { icons.play }}/>
      {play_label(experiment.phase)}
    </button>
    <button disabled={@is_in_trials} on.click={experiment.shake_once()}>"One shake"</button>
    <button disabled={@is_in_trials} on.click={experiment.skip_ahead()}>"Skip to trials"</button>
    <p role="timer" class.rung={experiment.scene.run.has_rung()}>
      {describe(experiment.scene.run)}
    </p>
  </div>
}
