// What the motor can be set to, and how quickly it follows.
import math { tau }

// The speeds are in turns a minute. The patterns change most at the slow end, so it has the most
// notches. At 26, the beads would be pinned to the wall.
pub const speeds = [
  0.0, 0.7, 1.0, 1.3, 1.7, 2.0, 2.5, 3.0, 4.0, 5.0, 6.5, 8.0, 10.0, 13.0, 16.0, 20.0,
]

// The claim that rocking stays near its ends covers any setting up to `top_setting`, which is
// 20 rpm rounded up. The spin itself gets a looser bound, since rounding can take it a hair past
// its setting. A faster notch needs both raised, and that claim proved again.
pub const top_setting = 2.095
pub const top_spin = 2.1

expect speeds.all(rpm => 0.0 <= rpm * tau / 60.0 <= top_setting)

// The motor changes its spin by at most this much in a step, so that it starts and stops smoothly.
// swing.stet and its proof follow this number. `has_eased_from` in motor.stet, replay.stet and the
// tests' models spell it out, so as to check it, and have to be changed with it. A change also
// moves the pinned figures of trials, and how far rocking runs past an end.
pub const spin_change = 0.03

pub type Notch = Int where 0 <= it < speeds.size

pub data Drive { notch: Notch, is_reversed: Bool = false }

// What Rock asks for. Its `number` tells it from an earlier request that was just the same.
pub data Rocking { is_reversed: Bool, number: Int }

pub fn Drive.rpm(self) -> F64 { speeds[@notch] }

// This is in radians a second, clockwise.
pub fn Drive.spin(self) -> F64 {
  @rpm() * tau / 60.0 * (if @is_reversed { -1.0 } else { 1.0 })
}
