// What the trials showed, and whether the design passed.
import ./batch { Batch }
import ./choice
import ./experiment
import ./histogram { Histogram }
import ./logbook
import ./progress
import ./tally { Timing, trial_count }
import ./wording
import ./workbench

table timing_label(timing: Timing) -> Str {
  :early   => "Early"
  :on_time => "On time"
  :late    => "Late"
}

pub view Results() {
  live batch = experiment.batch
  live target = @batch.challenge.terms().target

  <section aria-label="Results">
    <header>
      <h2>"When the bell rang"</h2>
      <dl class="timings">
        for timing in Timing.all {
          <div>
            <dt>{timing_label(timing)}</dt><dd>{@batch.tally.count(@target, timing)}</dd>
          </div>
        }
      </dl>
    </header>
    <Histogram
      tally={@batch.tally}
      target={@target}
      odds={workbench.odds}
      rival={logbook.rival}
      rival_name={logbook.rival_name}
    />
    <div class="verdict" role="status" class.passed={@batch.has_passed()}>
      match experiment.phase {
        :finished => <Verdict batch={@batch}/>
        :trials => <p class="muted">"Running {trial_count} quick trials…"</p>
        :playing | :paused => <p class="muted">
          "One run proves little. {trial_count} quick trials follow this one."
        </p>
        :ready => <p class="muted">
          "Press Run to watch the dice go through once. Then {trial_count} quick trials decide whether the design passes."
        </p>
      }
    </div>
  </section>
}

view Verdict(batch: Batch) {
  live unmet = batch.challenge.terms().unmet_by(batch.design)
  live target = batch.challenge.terms().target

  <strong class="score">{wording.share_of_trials(batch.on_time())}</strong>
  <p>
    <strong class="outcome">
      if batch.has_passed() {
        if progress.is_complete and batch.challenge is not :own(_) {
          "Passed. You've rung all six bells!"
        } else {
          "Passed."
        }
      } else if not @unmet.is_empty() {
        "This doesn't count. {@unmet.map(wording.rule).join(" ")}"
      } else {
        "Not yet: it needs {@target.percent}% on time."
      }
    </strong>
    if batch.has_passed() and batch.challenge.next() is some(next) {
      <button class="link" on.click={choice.choose(next)}>"Next challenge"</button>
    }
    <span class="spread">{wording.spread(batch.tally)}</span>
    <span class="long-run">
      "In the long run, {wording.chance(workbench.odds.on_time(@target))} are on time."
    </span>
  </p>
}
