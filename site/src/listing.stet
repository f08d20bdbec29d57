// The challenges that can be chosen in this browser.
import ./challenge { Challenge, Named, the_six }

pub live all: List<Named> = the_six

pub fn find(challenge: Challenge) -> Named? { @all.first_where(it => it.challenge == challenge) }
