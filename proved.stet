// Which readings reach the estimates: the used ones do, and a rejected one has the same effect as a
// missing one. Naming a sensor has no effect on them.

// This covers the whole package, through the imports below. In kalman.stet, it would have each
// user's `stet add` prove the guards and their claims again, which takes minutes.
must only panic explicitly

import ./core/belief { Belief }
import ./core/checked { Model, check_model }
import ./core/long { Long }
import ./core/pair { Pair }
import ./core/passes { forward }
import ./core/real { Real }
import ./core/replay {
  absorbed, are_reported, belief_after, estimated, expected, judged, prediction,
}
import ./kalman {
  Digits, Judge, Reading, Reconstruction, Step, Surprise, is_same_but_for_signals, smooth,
  smooth_with, surprise_of,
}

// A call that names sensors has the verdicts and the state's estimates of one that names none.
pub proof fn naming_changes_nothing_else(
  model: kalman.Model,
  record: [Step],
  judge_by: Judge,
  names: [Str],
) {
  claim if smooth(model, record, judge_by, names) returns named
      and smooth(model, record, judge_by) returns plain {
    is_same_but_for_signals(named, plain)
  }
}

// The filtered estimates and the surprises that are returned are those of core/replay.stet.
pub proof fn used_readings_are_used(digits: Digits, model: kalman.Model, record: [Step]) {
  claim if smooth_with(digits, model, record) returns run {
    match digits {
      :f64 => check_model<F64>(model) returns sound and is_replayed(sound, record, run)
      :pair => check_model<Pair>(model) returns sound and is_replayed(sound, record, run)
      :long => check_model<Long>(model) returns sound and is_replayed(sound, record, run)
    }
  }
}

spec fn is_replayed<T: Real>(model: Model<T>, record: [Step], run: Reconstruction) -> Bool {
  are_reported(model, record, record.size, run.surprises)
    and every index, estimate in run.filtered {
      belief_after(model, record, index + 1) is some(belief)
        and identical(estimated(belief), estimate)
    }
}

// Leaving out any of the readings that were reported as rejected changes no estimate by a single
// bit, in two runs that use the same digits.
pub proof fn rejected_is_missing(
  digits: Digits,
  model: kalman.Model,
  record: [Step],
  thinned: [Step],
  is_dropped: [List<Bool>],
) {
  claim if smooth_with(digits, model, record) returns whole
      and smooth_with(digits, model, thinned) returns rest
      and is_thinned(thinned, record, is_dropped)
      and drops_only_rejected(record, is_dropped, whole.surprises) {
    identical(rest.filtered, whole.filtered) and identical(rest.smoothed, whole.smoothed)
  }

  match digits {
    :f64 => same_forward<F64>(model, record, thinned, is_dropped)
    :pair => same_forward<Pair>(model, record, thinned, is_dropped)
    :long => same_forward<Long>(model, record, thinned, is_dropped)
  }
}

// Whether this is the record without the dropped readings. `is_dropped` has a flag for each reading
// of each step.
spec fn is_thinned(thinned: [Step], record: [Step], is_dropped: [List<Bool>]) -> Bool {
  thinned.size == record.size and is_dropped.size == record.size and every index, step in record {
    is_dropped[index].size == step.readings.size
      and identical(thinned[index].motion, step.motion)
      and identical(thinned[index].readings, kept(step.readings, is_dropped[index]))
  }
}

spec fn kept(readings: [Reading], is_dropped: [Bool]) -> [Reading] {
  last = readings.last() else return []
  earlier = kept(readings[..readings.size - 1], is_dropped)
  if is_dropped.get(readings.size - 1) == true { earlier } else { earlier + [last] }
}

spec fn drops_only_rejected(
  record: [Step],
  is_dropped: [List<Bool>],
  surprises: Map<Text, List<Surprise>>,
) -> Bool {
  every index, flags in is_dropped {
    every position, flag in flags {
      if flag {
        surprise_of(surprises, record, index, position) is some(surprise)
          and surprise.verdict == :rejected
      }
    }
  }
}

proof fn same_forward<T: Real>(
  model: kalman.Model,
  record: [Step],
  thinned: [Step],
  is_dropped: [List<Bool>],
) {
  claim if check_model<T>(model) returns sound
      and forward(sound, record) returns whole
      and forward(sound, thinned) returns rest
      and is_thinned(thinned, record, is_dropped)
      and drops_only_rejected(record, is_dropped, whole.surprises) {
    identical(rest.beliefs, whole.beliefs) and identical(rest.estimates, whole.estimates)
  }

  if check_model<T>(model) returns sound
      and forward(sound, record) returns whole
      and is_thinned(thinned, record, is_dropped)
      and drops_only_rejected(record, is_dropped, whole.surprises) {
    prove every count in 0..=record.size {
      identical(belief_after(sound, thinned, count), belief_after(sound, record, count))
    } by {
      same_belief(sound, record, thinned, is_dropped, whole.surprises, count)
    }
  }
}

proof fn same_belief<T: Real>(
  model: Model<T>,
  record: [Step],
  thinned: [Step],
  is_dropped: [List<Bool>],
  surprises: Map<Text, List<Surprise>>,
  count: Int,
) {
  require 0 <= count <= record.size <= Size.max_items()
  require is_thinned(thinned, record, is_dropped),
    drops_only_rejected(record, is_dropped, surprises)
  require are_reported(model, record, record.size, surprises)
  decreases count
  claim identical(belief_after(model, thinned, count), belief_after(model, record, count))

  if count == 0 { return }
  index = count - 1
  same_belief(model, record, thinned, is_dropped, surprises, index)
  same_step(model, record, thinned, is_dropped[index], index)
}

// Whether each flagged reading of the step at this index is rejected by that step's prediction.
spec fn are_rejected<T: Real>(model: Model<T>, record: [Step], flags: [Bool], index: Size) -> Bool {
  opaque
  record.get(index) is some(step) and every position, reading in step.readings {
    if flags.get(position) == true {
      expected(model, record, index, reading) is some(surprise) and surprise.verdict == :rejected
    }
  }
}

proof fn same_step<T: Real>(
  model: Model<T>,
  record: [Step],
  thinned: [Step],
  is_dropped: [Bool],
  index: Size,
) {
  require index < record.size <= Size.largest(), thinned.size == record.size
  require is_dropped.size == record[index].readings.size,
    are_rejected(model, record, is_dropped, index)
  require identical(thinned[index].motion, record[index].motion)
  require identical(thinned[index].readings, kept(record[index].readings, is_dropped))
  require identical(belief_after(model, thinned, index), belief_after(model, record, index))
  claim identical(belief_after(model, thinned, index + 1), belief_after(model, record, index + 1))

  if prediction(model, record, index) is some(predicted) {
    same_absorbed(model, predicted, record[index].readings, is_dropped, index)
  }
}

proof fn same_absorbed<T: Real>(
  model: Model<T>,
  predicted: Belief<T>,
  readings: [Reading],
  is_dropped: [Bool],
  index: Size,
) {
  require readings.size <= is_dropped.size
  require every position, reading in readings {
    if is_dropped[position] {
      judged(model, predicted, reading, index) is some(surprise) and surprise.verdict == :rejected
    }
  }

  decreases readings.size
  claim identical(
    absorbed(model, predicted, kept(readings, is_dropped), index),
    absorbed(model, predicted, readings, index),
  )

  if readings.size > 0 {
    same_absorbed(model, predicted, readings[..readings.size - 1], is_dropped, index)
  }
}
