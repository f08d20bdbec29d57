// The histogram of ringing times.
import ./chart { Chart, plot_bottom, points_of, shake_width, x_of, y_of }
import ./odds { Odds }
import ./run { max_shakes }
import ./tally { Tally, Target, Timing, trial_count }

// Trials that were given up have a bar of their own, a little past the last shake.
const silent_column = max_shakes + 5

// Each of these heights divides into four round steps.
const scales = [40, 60, 80, 120, 160, 200, 300, 400, 500]

data Bar { key column: Int, trials: Int, timing: Timing, name: Text }

fn Bar.caption(self) -> Text { "{@name}: {@trials.with_noun("trial", "trials")}" }

// `odds` are those of the design that's being tried, and `rival` those of one to compare it with.
pub view Histogram(tally: Tally, target: Target, odds: Odds, rival: Odds, rival_name: Str) {
  live bars = bars_of(tally, target)
  live expected = expected_bars(odds)
  live rival_expected = expected_bars(rival)

  // The scale leaves room for the bars to come, so that it seldom jumps as they grow.
  live room = if tally.times.is_empty() { 0 } else { peak(@expected) }
  live most = scale_for(@bars.map(bar => bar.trials) + [peak(@rival_expected), @room])

  <Chart
    id="histogram"
    aria-label="Ringing times of {tally.times.size} trials"
    target={target}
    most={@most}
  >
    for bar in @bars { <BarShape bar={bar} most={@most}/> }
    <text x={x_of(silent_column)} y={plot_bottom + 15.0}>"silent"</text>
    <polyline class="rival" points={points_of(@rival_expected, @most).join(" ")}/>
    if tally.is_complete() {
      <polyline class="exact" points={points_of(@expected, @most).join(" ")}/>
    }
  </Chart>
  <ul class="legend">
    <li class="key-trials">"Trials"</li>
    <li class="key-exact">"Exact odds"</li>
    <li class="key-rival">{rival_name}</li>
  </ul>

  // Only a mouse can reach the bars' tips.
  <details>
    <summary>"Trials by shake"</summary>
    if @bars.is_empty() { <p class="muted">"No trials have been run yet."</p> }
    <ul class="captions">
      for bar in @bars { <li>{bar.caption()}</li> }
    </ul>
  </details>
}

view BarShape(bar: Bar, most: Int) {
  top = y_of(F64(bar.trials), most)

  <rect
    class="bar"
    class.on-time={bar.timing == :on_time}
    x={x_of(bar.column) - shake_width / 2.0 + 0.4}
    y={top}
    width={shake_width - 0.8}
    height={plot_bottom - top}
    data-tip={bar.caption()}
  />
}

fn bars_of(tally: Tally, target: Target) -> List<Bar> {
  counts = tally.histogram()
  var bars = List.filled_by(max_shakes + 1, shake => Bar {
    column: shake,
    trials: counts[shake],
    timing: target.timing(shake),
    name: "Shake {shake}",
  })

  bars.push(Bar {
    column: silent_column,
    trials: tally.silent_count(),
    timing: :late,
    name: "Silent after {max_shakes}",
  })

  bars.filter(bar => bar.trials > 0)
}

fn expected_bars(odds: Odds) -> List<F64> {
  List.filled_by(max_shakes + 1, shake => odds.ringing_on(shake) * F64(trial_count))
}

fn peak(values: [F64]) -> Int {
  (values.max() else 0.0).ceil().to_int_clamped(0, trial_count)
}

fn scale_for(heights: [Int]) -> Int {
  scales.first_where(scale => heights.all(height => height <= scale)) else trial_count
}
