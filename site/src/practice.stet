// A passage that's being played lap after lap.
import ./passage { Passage }

pub table Speed  | percent: Int {
  full           | 100
  three_quarters | 75
  half           | 50
}

pub type Practice {
  pub readonly passage: Passage,
  pub readonly speed: Speed,
  pub readonly lap: Int = 1,
}

pub fn Practice.new(passage: Passage, speed: Speed) -> Practice { Practice { passage, speed } }

pub fn Practice.end_lap(edit self) { @lap += 1 }
