// How calm the proposed track is. All three settings are in milliseconds.
import ./span { second }

pub type Minimum = Int where 1 * second <= it <= 30 * second
pub type Interjection = Int where 0 <= it <= 10 * second
pub type Glide = Int where 0 <= it <= 2 * second

pub data Pace {
  minimum: Minimum = 6 * second,            // How long an automatic layout has to last.
  interjection: Interjection = 2 * second,  // Speech that's shorter than this is ignored.
  glide: Glide = 800,                       // How long tiles take to reach their new seats.
}
