// The class that colors a number of minutes as a gain or a loss. Zero is neither.
pub fn tone_of(minutes: Int) -> Literal? {
  if minutes == 0 { return none }
  if minutes > 0 { "gain" } else { "loss" }
}

expect tone_of(1) == "gain" and tone_of(-1) == "loss" and tone_of(0) is none
