// What a challenge asks for.
import ./design { Design, Quota, max_trays }
import ./tally { Target }

pub type TrayLimit = Int where 1 <= it < max_trays

// Each condition has its own field, so there's only one way to write the same terms.
pub data Terms {
  target: Target,
  most_trays: TrayLimit? = none,
  quota: Quota? = none,
  no_resting: Bool = false,
}

// Something that a design has to do besides keeping time.
pub type Condition = few_trays(TrayLimit) | quota(Quota) | no_resting

spec fn Terms.asks_for(self, condition: Condition) -> Bool {
  match condition {
    :few_trays(most) => @most_trays == most
    :quota(quota) => @quota == quota
    :no_resting => @no_resting
  }
}

// What each condition asks, as the page words it.
spec fn Condition.allows(self, design: Design) -> Bool {
  match self {
    :few_trays(most) => design.trays.size <= most
    :quota(quota) => design.quota == quota
    :no_resting => every tray, exits in design.trays {
      every exit in exits { exit != :tray(tray) }
    }
  }
}

pub spec fn Terms.allows(self, design: Design) -> Bool {
  every condition: Condition {
    if @asks_for(condition) { condition.allows(design) }
  }
}

pub fn Terms.conditions(self) -> List<Condition> {
  claim every condition: Condition { result.has(condition) == @asks_for(condition) }

  var conditions = List<Condition>()
  if @most_trays is some(most) { conditions.push(:few_trays(most)) }
  if @quota is some(quota) { conditions.push(:quota(quota)) }
  if @no_resting { conditions.push(:no_resting) }
  conditions
}

pub fn Terms.unmet_by(self, design: Design) -> List<Condition> {
  claim every condition: Condition {
    result.has(condition) == (@asks_for(condition) and not condition.allows(design))
  }

  @conditions().filter(condition => not condition.is_met_by(design))
}

pub fn Condition.is_met_by(self, design: Design) -> Bool {
  claim result == @allows(design)

  match self {
    :few_trays(most) => design.trays.size <= most
    :quota(quota) => design.quota == quota
    :no_resting => not lets_dice_rest(design)
  }
}

fn lets_dice_rest(design: Design) -> Bool {
  for tray, exits in design.trays {
    if exits.has(:tray(tray)) { return true }
  }

  false
}
