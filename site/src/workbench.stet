// The design that's being worked on.
import ./chutes { lay_chutes }
import ./design { Design }
import ./layout { Layout }

pub var design = Design()

pub live layout = Layout(@design.trays.size)
pub live chutes = lay_chutes(@design, @layout)
