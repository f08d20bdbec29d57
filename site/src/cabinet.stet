// The parts of the board that are only ornament.
import ./layout { board_height, board_width }

const glass = "M40 18C10 230 240 270 244 350C240 430 10 470 40 682H520C550 470 320 430 316 350C320 270 550 230 520 18Z"

pub view Cabinet() {
  <defs>
    <linearGradient id="brass">
      <stop offset="0" stop-color="#a9761f"/>
      <stop offset="0.35" stop-color="#fbe39a"/>
      <stop offset="1" stop-color="#96651a"/>
    </linearGradient>
    <linearGradient id="walnut" x2="0" y2="1">
      <stop offset="0" stop-color="#8a5a35"/>
      <stop offset="1" stop-color="#4a2d18"/>
    </linearGradient>
  </defs>
  <rect class="felt" x="8" y="10" width={board_width - 16.0} height={board_height - 20.0}/>
  <path class="glass" d={glass}/>
  <rect fill="url(#brass)" x="6" y="10" width="7" height={board_height - 20.0}/>
  <rect fill="url(#brass)" x={board_width - 13.0} y="10" width="7" height={board_height - 20.0}/>
  <rect fill="url(#walnut)" width={board_width} height="19" rx="7"/>
  <rect fill="url(#walnut)" y={board_height - 19.0} width={board_width} height="19" rx="7"/>
}

// The bell is drawn 50 high, hanging from the origin, so that it swings about its crown.
pub view Bell(x: F64, y: F64, size: F64, is_ringing: Bool) {
  <g transform="translate({x} {y - size / 2.0}) scale({size / 50.0})">
    <g class.ringing={is_ringing}>
      <circle class="crown" cy="5" r="3.5"/>
      <circle class="clapper" cy="44" r="5"/>
      <path fill="url(#brass)" d="M0 8C-19 8 -10 30 -22 38V42H22V38C10 30 19 8 0 8Z"/>
      <path class="rim" d="M-21 37.5H21"/>
    </g>
  </g>
}
