// What has to hold of any model and record, when each reading is judged by all the others.
import kalman { Estimate, smooth }
import ./reference { review }
import ./samples { Sample, is_close, sample }
import ./verdicts { check_whole, in_order, used_flags }

test "the verdicts agree with one another, and the estimates with the used readings" (seed: u32) {
  Sample { model, record } = sample(seed)
  check_whole(model, record)
}

// The reference takes a used reading out by a formula. Here it's never put in.
test "a reading's surprise is the one that it would get if it were rejected" (seed: u32) {
  Sample { model, record } = sample(seed)
  found = smooth(model, record, :whole_record)
  for at, surprise in in_order(record, found) {
    var is_used = used_flags(record, found)
    is_used[at] = false
    miss = review(model, record, is_used).0.misses[at]
    expect is_close(surprise.distance, miss.distance)
    expect surprise.chance.is_near(miss.chance, 1e-6 * miss.chance + 1e-300)
  }
}
