// The controls that change the design.
import icons { Icon }
import widgets/menus
import widgets/tabs
import ./design { Place, Quota, dice_count, faces }
import ./die { Die, tint }
import ./layout { Point }
import ./notation { letter }
import ./wording
import ./workbench

// In pixels. A browser has told a swipe from a drag by the time that a finger has gone this far.
const shortest_slide = 16.0

table Example | title: Str                    | text: Str {
  one_tray    | "One tray retiring its sixes" | "AAAAAP-100"
  chain       | "A chain of five"             | "AAAAAB-BBBBBC-CCCCCD-DDDDDE-EEEEEP-55"
  snakes      | "Snakes and ladders"          | "AAAABC-BBBBCD-ACCCCD-BDDDDP-75"
  trapdoor    | "A trapdoor"                  | "AAAAAB-DBBBCC-CCCCCP-DDDDDD-60"
}

pub view Editor(...section) {
  <section class="editor" aria-label="Design" ...>
    <Toolbar/>
    <TrayButtons/>
    <TrayTabs/>
    <tabs.Panel id="trays">
      <ExitGrid tray={workbench.selected_tray} key={workbench.selected_tray}/>
    </tabs.Panel>
    <QuotaField/>
    <p class="muted tip">
      "You can also drag a tray's faces across the machine, to wherever they should go."
    </p>
  </section>
}

view Toolbar() {
  <header>
    <h2>"Trays"</h2>
    <menus.Menu class="small ghost">
      view label() { "Examples" <Icon name={icons.chevron_down}/> }
      for example in Example.all {
        <menus.MenuItem on.click={workbench.load(notation.literal(example.text))}>
          {example.title}
        </menus.MenuItem>
      }
    </menus.Menu>
    <button
      class="small ghost icon"
      aria-label="Undo"
      data-tip="Undo"
      disabled={not workbench.can_undo}
      on.click={workbench.undo()}
    >
      <Icon name={icons.undo_2}/>
    </button>
    <button
      class="small ghost icon"
      aria-label="Redo"
      data-tip="Redo"
      disabled={not workbench.can_redo}
      on.click={workbench.redo()}
    >
      <Icon name={icons.redo_2}/>
    </button>
  </header>
}

// These come before the grid, so that they hold still as it grows.
view TrayButtons() {
  <div class="row tray-buttons">
    <button class="small" disabled={not workbench.can_add_tray} on.click={workbench.add_tray()}>
      <Icon name={icons.plus}/>"Add a tray"
    </button>
    <button
      class="small ghost"
      disabled={not workbench.can_remove_tray}
      on.click={workbench.remove_selected_tray()}
    >
      <Icon name={icons.trash_2}/>"Remove tray {letter(:tray(workbench.selected_tray))}"
    </button>
  </div>
}

view TrayTabs() {
  live trays = List.filled_by(workbench.design.trays.size, tray => Size(tray))

  <tabs.Tabs
    id="trays"
    class="tray-tabs"
    aria-label="Trays"
    items={@trays}
    selected={workbench.selected_tray}
    on.select={workbench.select(value)}
  >
    view label(tray) {
      is_dead_end = workbench.dead_ends.has(tray)
      <span class="token tint-{tint(:tray(tray))}" class.flagged={is_dead_end}>
        {letter(:tray(tray))}
      </span>
      if is_dead_end { <span class="sr-only">" (no way to the bell)"</span> }
    }
  </tabs.Tabs>
}

// There's a row for each place and a column for each face. Each column is a group of radio buttons,
// so a face can only ever go one way.
view ExitGrid(tray: Size) {
  <p class="muted supply">"{wording.supply(workbench.design, tray)} Where does each face go?"</p>
  for place in workbench.design.places() key place {
    <div class="exits tint-{tint(place)}" class.stays={place == :tray(tray)}>
      <span>
        if place == :tray(tray) { "Stays here" } else { "To {wording.name_of(place)}" }
      </span>
      for face in faces {
        <label>
          <input
            type="radio"
            name="face-{face}"
            aria-label={
              if place == :tray(tray) {
                "{face} stays"
              } else {
                "{face} to {wording.name_of(place)}"
              }
            }
            checked={workbench.design.destination(:tray(tray), face) == place}
            on.change={workbench.connect(tray, face, place)}
          />
          <svg viewBox="-6 -6 12 12" aria-hidden="true">
            <Die face={face} x={0.0} y={0.0} size={10.5}/>
          </svg>
        </label>
      }
    </div>
  }
}

view QuotaField() {
  live quota = workbench.design.quota

  <div class="quota-field">
    <p>"Ring when the pan holds " <strong>{@quota.with_noun("die", "dice")}</strong></p>
    <button
      class="small icon"
      aria-label="One die fewer"
      disabled={@quota == 1}
      on.click={workbench.set_quota(@quota - 1)}
    >
      <Icon name={icons.minus}/>
    </button>
    <QuotaSlider/>
    <button
      class="small icon"
      aria-label="One die more"
      disabled={@quota == dice_count}
      on.click={workbench.set_quota(@quota + 1)}
    >
      <Icon name={icons.plus}/>
    </button>
  </div>
}

// Chromium moves a slider to a finger as soon as it lands, even one that goes on to scroll. So that
// count is held back until the finger has slid sideways or tapped. Once the browser has taken over
// to scroll, no more pointer events come, and the count is dropped as the touch ends.
view QuotaSlider() {
  var landed = Point { x: 0.0, y: 0.0 }
  var is_holding_back = false
  var held: Quota? = none

  fn follow(event: PointerEvent, has_lifted: Bool) {
    (dx, dy) = ((event.client_x - @landed.x).abs(), (event.client_y - @landed.y).abs())
    has_slid = dx > max(dy, shortest_slide)
    has_tapped = has_lifted and dy <= shortest_slide
    if not (has_slid or has_tapped) { return }
    @is_holding_back = false
    if @held.take() is some(quota) { workbench.set_quota(quota) }
  }

  fn end_touch() {
    @is_holding_back = false
    @held = none
  }

  <input
    type="range"
    aria-label="Dice in the pan"
    min="1"
    max={dice_count}
    value={workbench.design.quota}
    on.input={if @is_holding_back { @held = value } else { workbench.set_quota(value) }}
    on.pointerdown={@landed = Point { x: event.client_x, y: event.client_y }}
    on.touchstart={@is_holding_back = true}
    on.pointermove={follow(event, false)}
    on.pointerup={follow(event, true)}
    on.touchend={end_touch()}
    on.touchcancel={end_touch()}
  />
}
