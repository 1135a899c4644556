// An outing or a trial. Both are a series of rounds, and are shown, saved and ended alike.
import random { Rng }
import ./climb { Taps }
import ./outing { Outing }
import ./pace { Pace }
import ./round { Round }
import ./trial { Trial }

pub type Venture = outing(Outing) | trial(Trial)

// She's told a kind's name, and the word for its rounds.
pub table VentureKind | part: Str {
  outing              | "round"
  trial               | "pair"
}

pub fn Venture.kind(self) -> VentureKind {
  match self {
    :outing(_) => :outing
    :trial(_) => :trial
  }
}

// The rounds or pairs that she has finished.
pub fn Venture.rounds(self) -> List<Round> {
  match self {
    :outing(outing) => outing.rounds
    :trial(trial) => trial.pairs
  }
}

// The round or pair that she's on.
pub fn Venture.underway(self) -> Round? {
  match self {
    :outing(outing) => outing.underway
    :trial(trial) => trial.underway
  }
}

pub fn Venture.is_over(self) -> Bool {
  match self {
    :outing(outing) => outing.is_over()
    :trial(trial) => trial.is_over()
  }
}

pub fn Venture.offer_pace(edit self, chosen: Pace) {
  match edit self {
    :outing(outing) => outing.offer_pace(chosen)
    :trial(trial) => trial.offer_pace(chosen)
  }
}

pub fn Venture.record(edit self, take taps: Taps, edit rng: Rng) {
  match edit self {
    :outing(outing) => outing.record(taps, edit rng)
    :trial(trial) => trial.record(taps, edit rng)
  }
}

pub fn Venture.start_over(edit self, edit rng: Rng) {
  match edit self {
    :outing(outing) => outing.start_over(edit rng)
    :trial(trial) => trial.start_over(edit rng)
  }
}

pub fn Venture.stop_early(edit self) {
  match edit self {
    :outing(outing) => outing.stop_early()
    :trial(trial) => trial.stop_early()
  }
}
