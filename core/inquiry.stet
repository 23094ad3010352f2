// Holds each reading against all the other used ones, and changes verdicts until they agree.
//
// Using a reading adds its squared distance from the others to the misfit, and rejecting it adds
// its gate's. So putting one verdict right lowers the misfit, and that can't go on forever. Putting
// several right at once could raise it, so each is judged knowing of all the changes before it.
import ../kalman { Step, Surprise }
import ./belief { Gaussian }
import ./checked { Model, Motion, Reading }
import ./evidence { Evidence }
import ./gate { judge_again }
import ./passes { no_surprises }
import ./real { Real }

// A reading, and the motions that lead to it from the one before.
pub data Witness<T: Real> {
  sensor: Text,
  step: Int,
  motions: List<Motion<T>>,
  reading: Reading<T>,
  evidence: Evidence<T>,
}

// Returns all the record's readings, in order.
pub fn witnesses_of<T: Real>(model: Model<T>, record: [Step]) -> List<Witness<T>> {
  var witnesses = List<Witness<T>>(), motions = List<Motion<T>>()
  for index, step in record {
    motions.push(model.check_motion_into(step.motion, index))
    for position, given in step.readings {
      reading = model.check_reading(given, index, position)
      witnesses.push(Witness {
        sensor: given.sensor,
        step: index,
        motions: replace(edit motions, []),
        evidence: Evidence.of(reading),
        reading,
      })
    }
  }

  witnesses
}

// Each list has an item for each witness. A sweep keeps `earlier` up to date for the witnesses up
// to the one that it has reached, and `later` for those from that one on.
pub type Inquiry<T: Real> {
  witnesses: List<Witness<T>>,
  is_used: List<Bool>,
  // What the used readings before it say of the state at its step.
  earlier: List<Gaussian<T>>,
  // What those after it say.
  later: List<Evidence<T>>,
}

// Starts from these verdicts.
pub fn Inquiry.new(
  model: Model<T>,
  take witnesses: List<Witness<T>>,
  take is_used: List<Bool>,
) -> Inquiry<T> {
  count = witnesses.size
  var inquiry = Inquiry {
    witnesses,
    is_used,
    earlier: List.filled(count, model.start),
    later: List.filled(count, Evidence<T>.empty(model.size())),
  }

  if count > 0 {
    inquiry.earlier[0] = inquiry.witnesses[0].reached_from(model.start)
  }

  for at in 0..count { inquiry.pass_on(at) }
  inquiry
}

// Sweeps both ways in turn, since one change can call for a long run of others on either side.
pub fn Inquiry.settle(edit self) {
  while @sweep_back() { @sweep_on() }
}

// Returns whether it changed a verdict.
fn Inquiry.sweep_back(edit self) -> Bool {
  var has_changed = false
  for at in reverse 0..@witnesses.size {
    if @reconsider(at) { has_changed = true }
    @pass_back(at)
  }

  has_changed
}

fn Inquiry.sweep_on(edit self) {
  for at in 0..@witnesses.size {
    _ = @reconsider(at)
    @pass_on(at)
  }
}

// Returns whether the verdict changed.
fn Inquiry.reconsider(edit self, at: Size) -> Bool {
  is_used = @surprise(at).verdict == :used
  replace(edit @is_used[at], is_used) != is_used
}

fn Inquiry.surprise(self, at: Size) -> Surprise {
  witness = @witnesses[at]
  others = @later[at].applied_to(@earlier[at]).0
  judge_again(others, witness.reading, witness.step, @is_used[at])
}

// Tells the next witness what's known once this one has been heard.
fn Inquiry.pass_on(edit self, at: Size) {
  next = @witnesses.get(at + 1) else return
  @earlier[at + 1] = if @is_used[at] {
    next.reached_from(@witnesses[at].evidence.applied_to(@earlier[at]).0)
  } else {
    next.reached_from(@earlier[at])
  }
}

// Tells the previous witness what this one and those after it say.
fn Inquiry.pass_back(edit self, at: Size) {
  if at == 0 { return }
  witness = @witnesses[at]
  var evidence = if @is_used[at] { @later[at].joined(witness.evidence) } else { copy @later[at] }
  for motion in reverse witness.motions { evidence = evidence.before(motion) }
  @later[at - 1] = evidence
}

fn Witness.reached_from(self, take previous: Gaussian<T>) -> Gaussian<T> {
  for motion in @motions { previous = previous.moved(motion) }
  previous
}

// Returns each sensor's record, once the verdicts have settled.
pub fn Inquiry.surprises(self, model: Model<T>) -> Map<Text, List<Surprise>> {
  var surprises = no_surprises(model)
  for at, witness in @witnesses { surprises[witness.sensor].push(@surprise(at)) }
  surprises
}
