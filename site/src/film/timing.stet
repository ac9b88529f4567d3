// An accident is filmed in beats. The stumble has beat 0, and then each prop has one of its own.
import ../rules/comic { Page }

pub const seconds_per_beat = 1.15

// Within a beat, a prop sets out at `launch`, hits at `impact`, and has settled by the end.
pub const launch = 0.15
pub const impact = 0.65

// He falls during this beat, which is the last prop's if there is one.
pub fn falling_beat(page: Page) -> F64 { F64(max(page.accident.links.size, 1)) }

pub fn last_moment(page: Page) -> F64 { falling_beat(page) + 2.0 }

// Goes from 0 at `from` to 1 at `to`, and stays there.
pub fn progress(time: F64, from: F64, to: F64) -> F64 {
  ((time - from) / (to - from)).clamp(0.0, 1.0)
}

// Goes out from 0 to 1 by the impact, and comes back by the end of the beat.
pub fn out_and_back(time: F64) -> F64 {
  progress(time, launch, impact) - progress(time, impact + 0.1, 1)
}
