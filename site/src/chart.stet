// What the charts have in common: shakes along the bottom, and the target window behind them.
import ./run { max_shakes }
import ./tally { Target }

const chart_width = 420.0
pub const plot_left = 30.0
pub const plot_top = 18.0
pub const plot_bottom = 168.0
pub const shake_width = 5.7

pub fn x_of(shake: Int) -> F64 { x_at(F64(shake)) }

pub fn x_at(shakes: F64) -> F64 { (plot_left + shake_width * shakes).round_to(1) }

// `most` is the value at the top of the chart, and `least` the one at its foot.
pub fn y_of(value: F64, most: Int, least: Int = 0) -> F64 {
  (plot_bottom - (plot_bottom - plot_top) * (value - F64(least)) / F64(most - least)).round_to(1)
}

// The points of a line that has a value for each shake, starting at shake 0.
pub fn points_of(values: [F64], most: Int) -> List<Text> {
  List.filled_by(values.size, shake => "{x_of(shake)},{y_of(values[shake], most)}")
}

pub view Chart(target: Target, most: Int, least: Int = 0, children: view(), ...svg) {
  live window_left = x_of(target.first) - shake_width / 2.0
  live window_width = shake_width * F64(target.last - target.first + 1)

  // The label of a very early window stays clear of the scale's top number.
  live label_middle = max(@window_left + @window_width / 2.0, plot_left + 14.0)

  <svg viewBox="0 0 {chart_width} {plot_bottom + 19.0}" role="img" ...>
    <rect
      class="window"
      x={@window_left}
      y={plot_top}
      width={@window_width}
      height={plot_bottom - plot_top}
    />
    <text class="window-label" x={@label_middle} y={plot_top - 5.0}>
      "{target.first} to {target.last}"
    </text>
    for quarter in 0..=4 {
      value = least + (most - least) * quarter / 4
      y = y_of(F64(value), most, least: least)
      <path class="rule" d="M{plot_left} {y}H{chart_width}"/>
      <text class="amount" x={plot_left - 5.0} y={y + 4.0}>{value}</text>
    }
    <text x={plot_left} y={plot_bottom + 15.0}>"shake"</text>
    for shake in 10..=max_shakes by 10 {
      <text x={x_of(shake)} y={plot_bottom + 15.0}>{shake}</text>
    }
    children()
  </svg>
}
