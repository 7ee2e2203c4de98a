// Random steps for long sessions.

import random
import touchkeys { Latch, Velocity }
import ./steps { Aim, Finger, Letter, Part, Step, Tone }

fn random_aim(edit rng: random.Rng) -> Aim {
  match rng.below(4) {
    0 | 1 => :anywhere(rng.below(24) - 2, rng.below(24) - 2)
    2 => :nearby(rng.below(7) - 3, rng.below(7) - 3)
    else => :nearby(rng.below(31) - 15, rng.below(31) - 15)
  }
}

// Generated lists are short, and release everything too often to fill the voices.
pub fn random_step(edit rng: random.Rng) -> Step {
  finger = Finger(rng.below(4))
  letter = Letter(rng.below(6))
  velocity = Velocity(98 + rng.below(4))
  match rng.below(120) {
    0..=19 => :down(finger, random_aim(edit rng), velocity)
    20..=57 => :move(finger, random_aim(edit rng))
    58..=77 => :up(finger)
    78..=80 => :cancel(finger)
    81..=86 => :key_down(letter, velocity)
    87..=102 => :key_up(letter)
    103..=106 => :sustain(finger < 2)
    107..=110 => :sostenuto(finger < 2)
    111..=113 => :latch(Latch.all[letter % 3])
    114..=118 => :octave(letter % 3 - 1)
    else => :release_all
  }
}

pub fn random_part_step(edit rng: random.Rng) -> Step {
  part = Part(rng.below(3) - 1)
  tone = Tone { letter: rng.below(6), shift: if rng.below(2) == 0 { 0 } else { rng.below(3) - 1 } }
  match rng.below(6) {
    0..=2 => :start_part_note(part, tone, 98 + rng.below(4))
    3 | 4 => :stop_part_note(part, tone)
    else => :stop_part(part)
  }
}
