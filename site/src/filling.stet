// The chart of how the pan fills, which explains the shape of the histogram.
import ./chart { Chart, plot_left, points_of, x_of, y_of }
import ./design { dice_count }
import ./experiment
import ./run { max_shakes }
import ./wording
import ./workbench

pub view Filling() {
  live average = curve(shake => workbench.odds.average_in_pan(shake))
  live band = band_edge(0.95) + band_edge(0.05).reversed()
  live trace = points_of(experiment.scene.pan_counts.map(count => F64(count)), dice_count)
  live quota_y = y_of(F64(workbench.design.quota), dice_count)

  <section aria-label="How the pan fills">
    <h2>"How the pan fills"</h2>
    <Chart
      id="filling"
      aria-label="Dice in the pan after each shake"
      target={workbench.challenge.target}
      most={dice_count}
    >
      <polygon class="band" points={@band.join(" ")}/>
      <polyline class="average" points={@average.join(" ")}/>
      <line class="bell-line" x1={plot_left} x2={x_of(max_shakes)} y1={@quota_y} y2={@quota_y}/>
      <text class="bell-label" x={x_of(max_shakes) + 4.0} y={@quota_y + 4.0}>
        "Bell {workbench.design.quota}"
      </text>
      <polyline class="trace" points={@trace.join(" ")}/>
    </Chart>
    <ul class="legend">
      <li class="key-trace">"This run"</li>
      <li class="key-average">"Average"</li>
      <li class="key-band">"9 runs in 10"</li>
    </ul>
    <p class="crossing">{wording.crossing(workbench.odds, workbench.challenge.condition)}</p>
  </section>
}

fn curve(dice_after: fn(Int) -> F64) -> List<Text> {
  points_of(List.filled_by(max_shakes + 1, shake => dice_after(shake)), dice_count)
}

fn band_edge(share: F64) -> List<Text> {
  curve(shake => F64(workbench.odds.quantile_in_pan(shake, share)))
}
