// Finds the hardest version of each drawn record that a type of number is trusted with, and holds
// its answer against the next type's. That's where a hopeful estimate of rounding shows.
import random
import ../../core/signals { signals_with }
import ../../core/whole_record { find_with }
import ../../kalman { Digits, PrecisionLost, Reconstruction, smooth_with }
import ./accuracy { worst_miss, worst_surprise }
import ./ordeals { ordeal }
import ./trial { Trial }
import ./voyages { Hardship, add_glitches, add_hidden_mix, add_lone_reading, silence, voyage }

// Where the records are drawn from.
pub type Source = voyage(Twist) | ordeal

// What is done to a voyage once it's drawn.
pub type Twist = plain | silenced | glitched | lone_reading

pub fn all_sources() -> List<Source> { Twist.all.map(twist => Source.voyage(twist)) + [:ordeal] }

// What is worked out: the state, by either judge, or every sensor's signal.
pub type Subject = earlier_steps | whole_record | signals

pub fn search(
  digits: Digits,
  finer: Digits,
  source: Source,
  seeds: [Int],
  longest: Int,
  subject: Subject = :earlier_steps,
) {
  var misses = List<F64>()
  for seed in seeds {
    drawn = at_edge(digits, source, seed, longest, subject) else continue
    (found, wanted) = (answer(digits, drawn, subject), answer(finer, drawn, subject))
    var miss =
      max(worst_miss(found.filtered, wanted.filtered), worst_miss(found.smoothed, wanted.smoothed))

    for name, surprises in wanted.surprises {
      miss = max(miss, worst_surprise(found.surprises[name], surprises))
    }

    for name, signal in wanted.signals {
      miss = max(miss, worst_miss(found.signals[name].filtered, signal.filtered))
      miss = max(miss, worst_miss(found.signals[name].smoothed, signal.smoothed))
    }

    if not (miss <= 1.0) {
      Console.print("seed {seed} is off by {miss} times what's allowed")
    }

    misses.push(miss)
  }

  Console.print("{misses.size} of {seeds.size} records from {source} had an edge")
  Console.print("the worst error was {misses.max() else 0.0} of what's allowed")
  if not misses.all(miss => miss <= 1.0) { panic("an answer was wrong, with no failure") }

  // One mix in six is known exactly, and it takes 31 digits to show that.
  var needed = if subject == :signals { seeds.size * 2 / 3 } else { seeds.size * 3 / 4 }

  // Many an ordeal is hard with no wild reading at all.
  if source == :ordeal { needed = needed * 2 / 3 }
  if misses.size < needed { panic("too many easy records were sent on to more digits") }
}

// Returns none if even the easiest version needs more digits.
fn at_edge(digits: Digits, source: Source, seed: Int, longest: Int, subject: Subject) -> Trial? {
  var rng = random.stream(seed, 1)
  length = (10.0 * (F64(longest) / 10.0).pow(rng.float().sqrt())).to_int_clamped(1, longest)
  (vagueness, distance) = match rng.below(4) {
    0 | 1 => (70.0, 0.0)
    2 => (0.0, 14.0)
    else => (70.0 * rng.float(), 14.0 * rng.float())
  }

  var hardest: Trial? = none, low = 0.0, high = 1.0, share = 0.0
  for _ in 0..9 {
    hardship = Hardship { vagueness: share * vagueness, distance: share * distance }
    var drawn = match source {
      :voyage(twist) => twisted(voyage(seed, length, hardship), twist, seed, share)
      :ordeal => ordeal_of(seed, length, share)
    }

    if subject == :signals {
      var mixer = random.stream(seed, 3)
      add_hidden_mix(edit drawn, edit mixer)
    }

    if is_trusted(digits, drawn, subject) {
      (hardest, low) = (drawn, share)
    } else {
      if hardest is none { break }
      high = share
    }

    share = (low + high) / 2.0
  }

  hardest
}

// Glitches grow with the share of the hardship.
fn twisted(take drawn: Trial, twist: Twist, seed: Int, share: F64) -> Trial {
  var rng = random.stream(seed, 2)
  match twist {
    :plain => {}
    :silenced => silence(edit drawn, edit rng)
    :glitched => {
      size = F64(10).pow(40.0 * share * rng.float())
      add_glitches(edit drawn, edit rng, size)
    }
    :lone_reading => add_lone_reading(edit drawn, edit rng)
  }

  drawn
}

// Its wild readings grow with the share of the hardship.
fn ordeal_of(seed: Int, longest: Size, share: F64) -> Trial {
  var rng = random.stream(seed, 2)
  ordeal(seed, rng.between(1, longest), F64(10).pow(32.0 * share - 3.0))
}

fn is_trusted(digits: Digits, drawn: Trial, subject: Subject) -> Bool {
  _ = answer(digits, drawn, subject) catch PrecisionLost(_) { return false }
  true
}

fn answer(digits: Digits, drawn: Trial, subject: Subject) -> Reconstruction {
  Trial { model, record } = drawn
  match subject {
    :earlier_steps => smooth_with(digits, model, record)
    :whole_record => {
      // A voyage's gates are open, so there's nothing to guess.
      all = List.filled(record.sum(step => step.readings.size), true)
      find_with(digits, model, record, :reconcile(all)).run()
    }
    :signals => {
      signals = signals_with(digits, model, record, model.sensors.map(sensor => sensor.name))
      Reconstruction { smoothed: [], filtered: [], surprises: Map(), signals }
    }
  }
}
