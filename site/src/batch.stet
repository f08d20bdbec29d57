// The trials of one design, under one challenge. The verdict, the medal and the logbook's row are
// all read from a Batch, so none of them can pair a tally with some other design or challenge.
import random { Rng }
import ./challenge { Challenge }
import ./design { Design }
import ./run { Play, ringing_time }
import ./tally { Tally }

pub type Batch {
  pub readonly challenge: Challenge,
  pub readonly design: Design,
  pub readonly tally: Tally,
}
  claim @tally.times.size <= 500
  // Each time is one at which some run of this design rings.
  claim every time in @tally.times {
    any play: Play { play.rings_at(@design, time) }
  }
  claim every method { @challenge == old @challenge and @design == old @design }

// Carries on with the batch that has begun, unless it's of another design or challenge.
pub fn Batch.new(challenge: Challenge, design: Design, begun: Batch? = none) -> Batch {
  claim result.challenge == challenge and result.design == design
  claim if begun is some(batch) and batch.challenge == challenge and batch.design == design {
    result.tally == batch.tally
  } else {
    result.tally.times.is_empty()
  }

  if begun is some(batch) and batch.challenge == challenge and batch.design == design {
    return batch
  }

  Batch { challenge, design, tally: Tally {} }
}

pub fn Batch.run_trial(edit self, edit rng: Rng) {
  require not @tally.is_complete()

  // It adds the time of one fresh trial of its own design, and never picks the best of several.
  claim ringing_time.calls.size <= 1
  claim if succeeds {
    any ringing_time(tried, _) returned time {
      tried == @design and @tally.times == old @tally.times + [time]
    }
  }

  time = ringing_time(@design, edit rng)
  @tally.times.push(time)
}

pub fn Batch.on_time(self) -> Int {
  claim result == @tally.inside(@challenge.terms().target)

  @tally.count(@challenge.terms().target, :on_time)
}

pub fn Batch.has_passed(self) -> Bool {
  claim result == @challenge.accepts(@design, @tally)

  @challenge.is_passed_by(@design, @tally)
}
