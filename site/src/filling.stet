// The chart of how the pan fills, which explains the shape of the histogram.
import ./chart { Chart, plot_left, x_at, x_of, y_of }
import ./choice
import ./experiment
import ./extent { Extent, near_bell, whole_pan }
import ./layout { Point }
import ./run { max_shakes }
import ./wording
import ./workbench

pub view Filling() {
  var is_near_bell = false

  live shown = if @is_near_bell { near_bell(workbench.design.quota) } else { whole_pan }
  live average = @shown.line(curve(shake => workbench.odds.average_in_pan(shake)))
  live band = @shown.outline(band_edge(0.95)) + @shown.outline(band_edge(0.05)).reversed()
  live trace = @shown.line(experiment.scene.pan_counts.map(count => F64(count)))
  live quota_y = y_of(F64(workbench.design.quota), @shown.most, least: @shown.least)

  <section aria-label="How the pan fills">
    <header>
      <h2>"How the pan fills"</h2>
      <label>
        <input type="checkbox" role="switch" checked={edit @is_near_bell}/>"Near the bell"
      </label>
    </header>
    <Chart
      id="filling"
      aria-label="Dice in the pan after each shake"
      target={choice.chosen.challenge.terms().target}
      most={@shown.most}
      least={@shown.least}
    >
      <polygon class="band" points={plot(@band, @shown)}/>
      <polyline class="average" points={plot(@average, @shown)}/>
      <line class="bell-line" x1={plot_left} x2={x_of(max_shakes)} y1={@quota_y} y2={@quota_y}/>
      <text class="bell-label" x={x_of(max_shakes) + 4.0} y={@quota_y + 4.0}>
        "Bell {workbench.design.quota}"
      </text>
      <polyline class="trace" points={plot(@trace, @shown)}/>
    </Chart>
    <ul class="legend">
      <li class="key-trace">"This run"</li>
      <li class="key-average">"Average"</li>
      <li class="key-band">"9 runs in 10"</li>
    </ul>
    <p class="crossing">{wording.crossing(workbench.odds, choice.chosen.challenge.terms())}</p>
  </section>
}

fn curve(dice_after: fn(Int) -> F64) -> List<F64> {
  List.filled_by(max_shakes + 1, shake => dice_after(shake))
}

fn band_edge(share: F64) -> List<F64> {
  curve(shake => F64(workbench.odds.quantile_in_pan(shake, share)))
}

fn plot(points: [Point], shown: Extent) -> Text {
  points.map(point => "{x_at(point.x)},{y_of(point.y, shown.most, least: shown.least)}").join(" ")
}
