// Keeps what the earlier and the later readings say of the state at each reading, so that each can
// be held against all the others. core/search.stet decides how much weight each one gets.
import ../kalman { PrecisionLost, Surprise, is_nearly_fair }
import ./belief { State }
import ./checked { Model }
import ./evidence { Evidence }
import ./gate { judge_again }
import ./inquiry_rounding { CarryingError, Leak }
import ./passes { no_surprises }
import ./real { Real, length }
import ./witness { Witness, all_belong, all_fit, steps_heard }

// No reading can tell a detail that's this many times finer than its own noise.
const finest_detail = 1e8

// How much say a reading has. Its noise is taken as 1 / share times as large as it is. A verdict
// gives it all or none, and only a guess gives it anything in between.
pub data Weight { share: F64 }

pub const full_weight = Weight { share: 1.0 }
pub const no_weight = Weight { share: 0.0 }

pub fn Weight.of(is_used: Bool) -> Weight {
  if is_used { full_weight } else { no_weight }
}

pub fn Weight.is_used(self) -> Bool { self == full_weight }

pub fn Weight.is_rejected(self) -> Bool { self == no_weight }

// Each list has an item for each witness. A sweep keeps `earlier` up to date for the witnesses up
// to the one that it has reached, and `later` for those from that one on.
pub type Inquiry<T: Real> {
  // How many components the state has.
  pub readonly size: Size,
  pub readonly witnesses: List<Witness<T>>,
  pub readonly weights: List<Weight>,
  // What the used readings before it say of the state at its step.
  earlier: List<State<T>>,
  // What those after it say.
  pub readonly later: List<Evidence<T>>,
  // The error in its `later`.
  errors: List<CarryingError>,
  // The most doubt that a witness met in the last sweep on, in deviations of its own noise.
  pub most_doubt: F64 = 1.0,
  // The witnesses whose weights may change. That's all of them, except partway through a search.
  pub readonly span: Span,
}
  claim @span.end <= @witnesses.size
  claim @weights.size == @witnesses.size and @errors.size == @witnesses.size
  claim @earlier.size == @witnesses.size and @later.size == @witnesses.size
  claim all_fit(@witnesses, @size)
  claim every state in @earlier { state.mean.size == @size }
  claim every evidence in @later { evidence.size() == @size }

pub data Span { first: Size, end: Size } where first <= end

pub fn Span.size(self) -> Size { @end - @first }

// Starts with every reading rejected.
pub fn Inquiry.new(model: Model<T>, take witnesses: List<Witness<T>>) -> Inquiry<T> {
  proved require all_fit(witnesses, model.size())
  claim identical(result.witnesses, old witnesses)

  count = witnesses.size
  first = if count > 0 { witnesses[0].reached_from(model.start) } else { copy model.start }
  Inquiry {
    size: model.size(),
    witnesses,
    weights: List.filled(count, no_weight),
    earlier: List.filled(count, first),
    later: List.filled(count, Evidence<T>.empty(model.size())),
    errors: List.filled(count, CarryingError {}),
    span: Span { first: 0, end: count },
  }
}

// Takes up these verdicts, whether or not they agree.
pub fn Inquiry.adopt(edit self, is_used: [Bool]) {
  require is_used.size == @span.size()

  @reweigh(is_used.map(used => Weight.of(used)))
  @look_back()
}

// Gives the span these weights, and brings its `earlier` up to date.
pub fn Inquiry.reweigh(edit self, weights: [Weight]) {
  require weights.size == @span.size()

  for i, weight in weights {
    @weights[@span.first + i] = weight
    @pass_on(@span.first + i)
  }
}

// Brings the span's `later` up to date.
pub fn Inquiry.look_back(edit self) {
  for at in reverse @span.first..@span.end {
    @check_later(at)
    @pass_back(at)
  }
}

// Gives a witness this weight, and returns whether that's a change. The others only hear of it once
// it's passed on or back.
pub fn Inquiry.set_weight(edit self, at: Size, weight: Weight) -> Bool {
  require at < @witnesses.size

  replace(edit @weights[at], weight) != weight
}

// Turns to these witnesses. Before and after, `earlier` is up to date as far as the span's last
// witness, and `later` from that one on.
pub fn Inquiry.focus(edit self, span: Span) {
  require span.end <= @witnesses.size

  for at in max(@span.end, 1)..span.end { @pass_on(at - 1) }
  for at in reverse span.end..@span.end { @pass_back(at) }
  @span = span
}

// Returns what all the other used readings say of the state at a witness's step.
pub fn Inquiry.others(self, at: Size) -> State<T> {
  require at < @witnesses.size
  claim result.mean.size == @size

  @later[at].applied_to(@earlier[at]).0
}

fn Inquiry.surprise(self, at: Size, others: State<T>) -> Surprise {
  require at < @witnesses.size, others.mean.size == @size
  claim if succeeds {
    result.step == @witnesses[at].step
      and is_nearly_fair(result, @witnesses[at].reading.sensor.reject_below)
  }

  witness = @witnesses[at]
  judge_again(others, witness.reading, witness.step, @weights[at].is_used())
}

// Tells the next witness what's known once this one has been heard.
pub fn Inquiry.pass_on(edit self, at: Size) {
  require at < @witnesses.size

  if at == 0 { @most_doubt = 1.0 }
  @most_doubt = max(@most_doubt, @witnesses[at].evidence.gross_doubt_in(@earlier[at]))
  next = @witnesses.get(at + 1) else return
  @earlier[at + 1] = next.reached_from(@heard(at))
}

// Returns what this witness and those before it say of the state at its step.
fn Inquiry.heard(self, at: Size) -> State<T> {
  require at < @witnesses.size
  claim result.mean.size == @size

  weight = @weights[at]
  if weight.is_rejected() { return @earlier[at] }
  @witnesses[at].evidence.weighted(weight.share).applied_to(@earlier[at]).0
}

// Tells the previous witness what this one and those after it say.
pub fn Inquiry.pass_back(edit self, at: Size) {
  require at < @witnesses.size

  if at == 0 { return }
  witness = @witnesses[at]
  var evidence = @evidence_from(at)
  var size = evidence.gross_size_in(@earlier[at])
  for motion in reverse witness.motions { evidence = evidence.before(motion) }
  size += evidence.gross_size_in(@earlier[at - 1])
  @errors[at - 1] = @errors[at].after(size, witness.motions.size)
  @later[at - 1] = evidence
}

// Returns what this witness and those after it say of the state at its step.
pub fn Inquiry.evidence_from(self, at: Size) -> Evidence<T> {
  require at < @witnesses.size
  claim result.size() == @size

  weight = @weights[at]
  evidence = if weight.is_rejected() {
    copy @later[at]
  } else {
    @later[at].joined(@witnesses[at].evidence.weighted(weight.share))
  }

  evidence.dulled(@earlier[at], finest_detail * @most_doubt)
}

// Fails if T had too few digits for what the later readings tell this witness.
pub fn Inquiry.check_later(self, at: Size) {
  require at < @witnesses.size

  if not @errors[at].is_small<T>() { fail PrecisionLost { step: @witnesses[at].step } }
}

// Whether some rejected reading is so far off that it would still be implausible if all the finite
// ones were used. If those all agreed, each could pull the others by no more than its gate, times
// how much doubt it's held against here.
pub fn Inquiry.has_hopeless_reading(self) -> Bool {
  var furthest = 0.0, pull = 0.0
  for at, witness in @witnesses {
    if @weights[at].is_used() or not witness.is_finite() { continue }
    others = @others(at)
    furthest = max(furthest, @surprise(at, others).distance)
    pull += (witness.gate + 1.0) * (witness.evidence.doubt_in(others) + 1.0)
  }

  furthest > 0.0 and furthest >= pull
}

// Returns the square root of the misfit, which fits in an F64 where the misfit may not. It leaves
// out whatever the span's verdicts have no effect on.
pub fn Inquiry.root_misfit(self) -> F64 {
  var total = 0.0
  for at in @span.first..@span.end {
    witness = @witnesses[at]
    if @weights[at].is_used() {
      total = total.hypot(length(witness.evidence.applied_to(@earlier[at]).1))
    } else if witness.gate.is_finite() and witness.is_finite() {
      total = total.hypot(witness.gate)
    }
  }

  if @span.size() == 0 { return total }
  last = @span.end - 1
  total.hypot(length(@later[last].applied_to(@heard(last)).1))
}

// Returns each sensor's record. It fails with PrecisionLost if T has too few digits to leave out a
// used reading.
pub fn Inquiry.surprises(self, model: Model<T>) -> Map<Text, List<Surprise>> {
  proved require all_belong(@witnesses, model)
  claim if succeeds { are_filed(model, @witnesses, result) }

  var surprises = no_surprises(model), leak = Leak {}
  for at, witness in @witnesses {
    invariant are_filed(model, @witnesses[..at], surprises)

    others = @others(at)
    surprise = @surprise(at, others)
    leak.add(self, at, others, surprise.distance)
    if not leak.is_small<T>() { fail PrecisionLost { step: witness.step } }
    surprises[witness.sensor].push(surprise)
  }

  surprises
}

// The claims are written in these terms.

// Whether each sensor's record has a surprise for each of its witnesses, whose verdict follows from
// that sensor's threshold.
pub spec fn are_filed<T: Real>(
  model: Model<T>,
  witnesses: [Witness<T>],
  surprises: Map<Text, List<Surprise>>,
) -> Bool {
  (every name: Text { surprises.has(name) == model.sensors.has(name) })
    and every name, history in surprises {
      history.map(surprise => surprise.step) == steps_heard(name, witnesses)
        and model.sensors.get(name) is some(sensor)
        and every surprise in history { is_nearly_fair(surprise, sensor.reject_below) }
    }
}
