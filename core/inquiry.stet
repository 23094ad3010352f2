// Holds each reading against all the other used ones, and changes verdicts until they agree.
//
// Using a reading adds its squared distance from the others to the misfit, and rejecting it adds
// its gate's. So putting one verdict right lowers the misfit, and that can't go on forever. Putting
// several right at once could raise it, so each is judged knowing of all the changes before it.
import ../kalman { PrecisionLost, Step, Surprise }
import ./belief { Gaussian }
import ./checked { Model, Motion, Reading }
import ./evidence { Evidence }
import ./gate { judge_again }
import ./passes { no_surprises }
import ./real { Real }
import ./rounding { is_negligible }

// No reading can tell a detail that's this many times finer than its own noise.
const finest_detail = 1e8

// A reading, and the motions that lead to it from the one before.
pub data Witness<T: Real> {
  sensor: Text,
  step: Int,
  motions: List<Motion<T>>,
  reading: Reading<T>,
  evidence: Evidence<T>,
}

// Returns all the record's readings, in order.
pub fn witnesses_of<T: Real>(model: Model<T>, record: [Step]) -> List<Witness<T>> {
  var witnesses = List<Witness<T>>(), motions = List<Motion<T>>()
  for index, step in record {
    motions.push(model.check_motion_into(step.motion, index))
    for position, given in step.readings {
      reading = model.check_reading(given, index, position)
      witnesses.push(Witness {
        sensor: given.sensor,
        step: index,
        motions: replace(edit motions, []),
        evidence: Evidence.of(reading),
        reading,
      })
    }
  }

  witnesses
}

// Each list has an item for each witness. A sweep keeps `earlier` up to date for the witnesses up
// to the one that it has reached, and `later` for those from that one on.
pub type Inquiry<T: Real> {
  witnesses: List<Witness<T>>,
  is_used: List<Bool>,
  // What the used readings before it say of the state at its step.
  earlier: List<Gaussian<T>>,
  // What those after it say.
  later: List<Evidence<T>>,
  // The sizes that its `later` has been rounded at, added up, in deviations.
  rounding: List<F64>,
  // The most doubt that any witness has met in its `earlier`, in deviations of its own noise.
  most_doubt: F64 = 1.0,
}

// Starts from these verdicts.
pub fn Inquiry.new(
  model: Model<T>,
  take witnesses: List<Witness<T>>,
  take is_used: List<Bool>,
) -> Inquiry<T> {
  count = witnesses.size
  var inquiry = Inquiry {
    witnesses,
    is_used,
    earlier: List.filled(count, model.start),
    later: List.filled(count, Evidence<T>.empty(model.size())),
    rounding: List.filled(count, 0.0),
  }

  if count > 0 {
    inquiry.earlier[0] = inquiry.witnesses[0].reached_from(model.start)
  }

  for at in 0..count { inquiry.pass_on(at) }
  inquiry
}

// Sweeps both ways in turn, since one change can call for a long run of others on either side.
pub fn Inquiry.settle(edit self) {
  var seen = copy @is_used, rounds: u64 = 0
  while @sweep_back() is some(changed) {
    @sweep_on()

    // Only rounding beyond the gate's leeway can bring back the same verdicts. Any such cycle is
    // noticed, since the ones that are kept for comparison are replaced ever less often.
    if @is_used == seen { fail PrecisionLost { step: changed } }
    rounds = rounds.saturating_add(1)
    if rounds.count_ones() == 1 { seen = copy @is_used }
  }
}

// Returns the first step at which it changed a verdict, if it did.
fn Inquiry.sweep_back(edit self) -> Int? {
  var changed: Int? = none
  for at in reverse 0..@witnesses.size {
    if @reconsider(at) { changed = @witnesses[at].step }
    @pass_back(at)
  }

  changed
}

fn Inquiry.sweep_on(edit self) {
  for at in 0..@witnesses.size {
    _ = @reconsider(at)
    @pass_on(at)
  }
}

// Returns whether the verdict changed.
fn Inquiry.reconsider(edit self, at: Size) -> Bool {
  is_used = @surprise(at, @others(at)).verdict == :used
  replace(edit @is_used[at], is_used) != is_used
}

// Returns what all the other used readings say of the state at a witness's step.
fn Inquiry.others(self, at: Size) -> Gaussian<T> { @later[at].applied_to(@earlier[at]).0 }

fn Inquiry.surprise(self, at: Size, others: Gaussian<T>) -> Surprise {
  witness = @witnesses[at]
  judge_again(others, witness.reading, witness.step, @is_used[at])
}

// Tells the next witness what's known once this one has been heard.
fn Inquiry.pass_on(edit self, at: Size) {
  @most_doubt = max(@most_doubt, @witnesses[at].evidence.gross_doubt_in(@earlier[at]))
  next = @witnesses.get(at + 1) else return
  @earlier[at + 1] = if @is_used[at] {
    next.reached_from(@witnesses[at].evidence.applied_to(@earlier[at]).0)
  } else {
    next.reached_from(@earlier[at])
  }
}

// Tells the previous witness what this one and those after it say. It fails with PrecisionLost if T
// has too few digits for that.
fn Inquiry.pass_back(edit self, at: Size) {
  if at == 0 { return }
  witness = @witnesses[at]
  var evidence = if @is_used[at] { @later[at].joined(witness.evidence) } else { copy @later[at] }
  evidence = evidence.dulled(@earlier[at], finest_detail * @most_doubt)
  var size = evidence.gross_size_in(@earlier[at])
  for motion in reverse witness.motions { evidence = evidence.before(motion) }
  size += evidence.gross_size_in(@earlier[at - 1])
  @rounding[at - 1] = @rounding[at] + size * F64(max(witness.motions.size, 1))
  if not is_negligible<T>(@rounding[at - 1], 1.0) { fail PrecisionLost { step: witness.step } }
  @later[at - 1] = evidence
}

fn Witness.reached_from(self, take previous: Gaussian<T>) -> Gaussian<T> {
  for motion in @motions { previous = previous.moved(motion) }
  previous
}

// Returns each sensor's record, once the verdicts have settled. It fails with PrecisionLost if T
// has too few digits to leave out a used reading. Doing that widens some doubt by as many times as
// the reading narrowed it, and the later readings' rounding may then seem to see that doubt.
pub fn Inquiry.surprises(self, model: Model<T>) -> Map<Text, List<Surprise>> {
  var surprises = no_surprises(model), widening = 0.0, blur = 0.0
  for at, witness in @witnesses {
    others = @others(at)
    surprise = @surprise(at, others)
    if @is_used[at] {
      // A reading's own rounding counts by how hard it pulls.
      size = @later[at].gross_doubt_in(others)
        + witness.evidence.gross_doubt_in(others) * surprise.distance
      blur += widening * size * F64(witness.motions.size + 1)
      if not is_negligible<T>(blur, 1.0) { fail PrecisionLost { step: witness.step } }
      widening = max(widening, witness.evidence.doubt_in(others))
    }

    surprises[witness.sensor].push(surprise)
  }

  surprises
}
