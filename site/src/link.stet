// How a challenge is written in a link.
import ./challenge { Challenge, Named, the_six }

pub table word_for(challenge: Challenge) -> Str? {
  :about_thirty => "about_thirty"
  :three_trays => "three_trays"
  :last_die => "last_die"
  :restless => "restless"
  :clockwork => "clockwork"
  :first_die => "first_die"
  :own(_) => none
}

pub fn named_by(word: Str) -> Named? { the_six.first_where(it => word_for(it.challenge) == word) }
