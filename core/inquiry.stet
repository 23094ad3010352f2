// Holds each reading against all the other used ones, and changes verdicts until they agree.
//
// Using a reading adds its squared distance from the others to the misfit, and rejecting it adds
// its gate's. So putting one verdict right lowers the misfit, and that can't go on forever. Putting
// several right at once could raise it, so each is judged knowing of all the changes before it.
import ../kalman { PrecisionLost, Surprise, is_nearly_fair }
import ./belief { State }
import ./checked { Model }
import ./evidence { Evidence }
import ./gate { distance_from, is_let_in, judge_again }
import ./passes { no_surprises }
import ./real { Real, length }
import ./rounding { has_digits_for }
import ./witness { Witness, all_belong, all_fit, steps_heard }

// No reading can tell a detail that's this many times finer than its own noise.
const finest_detail = 1e8

// How many readings and steps to either side of a changed verdict are looked at again right away.
const neighborhood = 16

// One misfit only counts as lower than another if its root is below this share of the other's. So
// rounding doesn't choose between two that are equal.
const beyond_rounding = 1.0 - 1e-10

// How many rounds of sweeps take in the whole record at first. Most records have settled by then.
const patience = 3

// How far a leap is tried, in turn, as a multiple of the way that the state has just come.
const strides = [2.0, 1.0, 0.4, 0.1]

// How much say a reading has. Its noise is taken as 1 / share times as large as it is. A verdict
// gives it all or none, and only a guess gives it anything in between.
pub data Weight { share: F64 }

pub const full_weight = Weight { share: 1.0 }
pub const no_weight = Weight { share: 0.0 }

pub fn Weight.of(is_used: Bool) -> Weight {
  if is_used { full_weight } else { no_weight }
}

pub fn Weight.is_used(self) -> Bool { self == full_weight }

pub fn Weight.is_rejected(self) -> Bool { self == no_weight }

// Each list has an item for each witness. A sweep keeps `earlier` up to date for the witnesses up
// to the one that it has reached, and `later` for those from that one on.
pub type Inquiry<T: Real> {
  // How many components the state has.
  size: Size,
  pub readonly witnesses: List<Witness<T>>,
  weights: List<Weight>,
  // What the used readings before it say of the state at its step.
  earlier: List<State<T>>,
  // What those after it say.
  later: List<Evidence<T>>,
  // The sizes that its `later` has been rounded at, added up, in deviations.
  rounding: List<F64>,
  // The most doubt that a witness met in the last sweep on, in deviations of its own noise.
  most_doubt: F64 = 1.0,
  // The witnesses that are being reconsidered. That's all of them, except partway through `settle`.
  span: Span,
}
  claim @span.end <= @witnesses.size
  claim @weights.size == @witnesses.size and @rounding.size == @witnesses.size
  claim @earlier.size == @witnesses.size and @later.size == @witnesses.size
  claim all_fit(@witnesses, @size)
  claim every state in @earlier { state.mean.size == @size }
  claim every evidence in @later { evidence.size() == @size }

data Span { first: Size, end: Size } where first <= end

fn Span.size(self) -> Size { @end - @first }

// What a sweep does with a reading that's far from the others.
type Manner =
  | capped  // It pulls the state by a few deviations, however far off it is. So a majority wins.
  | fading  // It pulls less the further off it is.
  | strict  // It's rejected if it's implausible.

pub type Way = on | back

// Starts with every reading rejected.
pub fn Inquiry.new(model: Model<T>, take witnesses: List<Witness<T>>) -> Inquiry<T> {
  proved require all_fit(witnesses, model.size())
  claim identical(result.witnesses, old witnesses)

  count = witnesses.size
  first = if count > 0 { witnesses[0].reached_from(model.start) } else { copy model.start }
  Inquiry {
    size: model.size(),
    witnesses,
    weights: List.filled(count, no_weight),
    earlier: List.filled(count, first),
    later: List.filled(count, Evidence<T>.empty(model.size())),
    rounding: List.filled(count, 0.0),
    span: Span { first: 0, end: count },
  }
}

// Takes up these verdicts, whether or not they agree.
pub fn Inquiry.adopt(edit self, is_used: [Bool]) {
  require is_used.size == @span.size()

  @reweigh(is_used.map(used => Weight.of(used)))
  @look_back()
}

// Gives the span these weights, and brings its `earlier` up to date.
fn Inquiry.reweigh(edit self, weights: [Weight]) {
  require weights.size == @span.size()

  for i, weight in weights {
    @weights[@span.first + i] = weight
    @pass_on(@span.first + i)
  }
}

// Brings the span's `later` up to date.
fn Inquiry.look_back(edit self) {
  for at in reverse @span.first..@span.end {
    @check_rounding(at)
    @pass_back(at)
  }
}

// Looks for weights from which verdicts settle at a low misfit. A rejected reading has no say, so
// no single change can unseat a wild one that has had all its neighbors rejected. Here a reading is
// only weakened, and so several that agree can outvote one that doesn't.
//
// It's likeliest to be misled by the readings that it hears first, which `way` decides.
pub fn Inquiry.guess(edit self, way: Way) {
  if way == :back {
    for at in 0..@witnesses.size { @pass_on(at) }
    _ = @sweep(:back, :capped)
  }

  _ = @sweep(:on, :capped)
  for manner in [Manner.capped, :fading, :fading] {
    _ = @sweep(:back, manner)
    _ = @sweep(:on, manner)
  }
}

// Sweeps both ways in turn, since one change can call for a long run of others on either side.
//
// Where the truth drifts away from the model, a stretch of used readings may creep along the whole
// record, by a few readings in each round. So a search that goes on for long keeps to where the
// verdicts are changing, and leaps ahead in the way that they're going.
pub fn Inquiry.settle(edit self) {
  var seen = copy @weights, rounds: u64 = 0
  var origin = copy @weights, wait: u64 = 1, next_leap: u64 = patience
  var whole_rounds: u64 = 0, next_narrowing: u64 = patience
  loop {
    is_whole = @span.size() == @witnesses.size
    changed = @sweep(:back, :strict) else {
      if is_whole { return }
      @focus(@span, @span.size())
      continue
    }

    _ = @sweep(:on, :strict)

    // Only rounding beyond the gate's leeway can bring back the same verdicts. Any such cycle is
    // noticed, since the ones that are kept for comparison are replaced ever less often.
    if @weights == seen { fail PrecisionLost { step: @witnesses[changed].step } }
    rounds = rounds.saturating_add(1)
    if rounds.count_ones() == 1 { seen = copy @weights }

    if is_whole { whole_rounds = whole_rounds.saturating_add(1) }
    if whole_rounds == next_narrowing {
      // Changes that are far apart may have nothing to do with each other. So now and then it
      // starts from just one, and takes in no more than that needs.
      (origin, next_narrowing) = (copy @weights, next_narrowing.saturating_mul(4))
      @focus(Span { first: changed, end: changed + 1 }, 0)
    } else if rounds >= next_leap and @changes_since(origin) is some((changes, count)) {
      // A stretch that moves by one reading changes two verdicts, and its edges may be ragged.
      @focus(changes, count + changes.size() / 8)
      wait = if @leap(edit origin) { 1 } else { wait.saturating_mul(2) }
      next_leap = rounds.saturating_add(wait)
    }
  }
}

// Returns the part of the span in which the weights are no longer these, and how many have changed.
fn Inquiry.changes_since(self, origin: [Weight]) -> (Span, Size)? {
  require origin.size == @witnesses.size
  claim if result is some((changes, _)) { changes.end <= @witnesses.size }

  var changes: Span? = none, count = 0
  for at in @span.first..@span.end {
    if @weights[at] == origin[at] { continue }
    changes = Span { first: changes?.first else at, end: at + 1 }
    count += 1
  }

  (try changes, count)
}

// Turns to these witnesses, with a neighborhood and this many more on either side. Before and
// after, `earlier` is up to date as far as the span's last witness, and `later` from that one on.
fn Inquiry.focus(edit self, middle: Span, extra: Int) {
  require middle.end <= @witnesses.size, 0 <= extra <= 2 * Size.largest()

  margin = extra + neighborhood
  end = min(middle.end + margin, @witnesses.size)
  for at in max(@span.end, 1)..end { @pass_on(at - 1) }
  for at in reverse end..@span.end { @pass_back(at) }
  @span = Span { first: max(middle.first - margin, 0), end }
}

// Tries the verdicts that the state would give if it went further in the way that it has come since
// it had the origin's weights. It keeps them if they lower the misfit, and returns whether it did.
// Either way, the weights that it leapt from are the new origin.
fn Inquiry.leap(edit self, edit origin: [Weight]) -> Bool {
  require origin.size == @witnesses.size

  Span { first, end } = @span
  @look_back()
  (weights, root_misfit, most_doubt) = (copy @weights[first..end], @root_misfit(), @most_doubt)
  states = List.filled_by(end - first, i => @others(first + i))
  @reweigh(origin[first..end])
  @look_back()
  means = List.filled_by(end - first, i => @others(first + i).mean)
  for i, weight in weights { origin[first + i] = weight }

  for stride in strides {
    // Going too far may overflow, which is no fault of the record's.
    leapt = @misfit_beyond(states, means, stride) catch _ { F64.infinity() }
    if is_lower(leapt, root_misfit) { return true }
    @most_doubt = most_doubt
  }

  @reweigh(weights)
  false
}

// Judges the span by these states, once they've gone on from these means by this stride. It takes
// up those verdicts, and returns the root of their misfit.
fn Inquiry.misfit_beyond(edit self, states: [State<T>], means: [List<T>], stride: F64) -> F64 {
  require states.size == @span.size(), means.size == @span.size()
  proved require every state in states { state.mean.size == @size }
  proved require every mean in means { mean.size == @size }

  weights = List.filled_by(states.size, i => {
    @strict_weight(@span.first + i, states[i].beyond(means[i], stride))
  })

  @reweigh(weights)
  @root_misfit()
}

// Reconsiders each witness of the span in turn, and returns one whose weight it changed, if there
// is one.
//
// A run of changes often stalls until one just behind it is made. If that took a whole sweep each
// time, the time would grow with the square of the run's length. So a strict sweep turns around for
// a moment wherever a run ends.
fn Inquiry.sweep(edit self, way: Way, manner: Manner) -> Int? {
  claim if succeeds and result is some(place) { 0 <= place < @witnesses.size }

  Span { first, end } = @span
  count = end - first
  if count == 0 { return none }
  var at = if way == :on { first } else { end - 1 }, heading = way
  var changed: Int? = none, latest: Size? = none, turns_left = count
  loop {
    invariant first <= at < end and end <= @witnesses.size and (heading == way or count > 1)
    invariant if latest is some(place) { first <= place < end }
    decreases (
      turns_left,
      if heading == way { 0 } else { 1 },
      if heading == :on { end - at } else { at },
    )

    if @reconsider(at, manner) { (changed, latest) = (at, at) }
    is_last = at == if heading == :on { end - 1 } else { first }
    if heading != way {
      if is_last or (latest is some(place) and @is_past(at, place, heading)) {
        (heading, latest) = (way, none)
      }
    } else if is_last {
      return changed
    } else if manner == :strict
        and turns_left > 0
        and latest is some(place)
        and @is_past(at, place, way) {
      heading = if way == :on { :back } else { :on }
      turns_left -= 1
    }

    if heading == :on {
      @pass_on(at)
      at += 1
    } else {
      @pass_back(at)
      at -= 1
    }
  }
}

// Whether this witness is beyond the other's neighborhood, going this way.
fn Inquiry.is_past(self, at: Size, other: Size, way: Way) -> Bool {
  require at < @witnesses.size, other < @witnesses.size
  claim if result {
    if way == :on { at > other } else { at < other }
  }

  (first, last) = if way == :on { (other, at) } else { (at, other) }
  min(last - first, @witnesses[last].step - @witnesses[first].step) >= neighborhood
}

// Returns whether the weight changed.
fn Inquiry.reconsider(edit self, at: Size, manner: Manner) -> Bool {
  require at < @witnesses.size

  // The first sweeps of a guess needn't be precise, and may meet far more doubt than the rest.
  if manner != :capped { @check_rounding(at) }
  others = @others(at)
  weight = if manner == :strict {
    @strict_weight(at, others)
  } else {
    lenient_weight(@witnesses[at], others, manner)
  }

  replace(edit @weights[at], weight) != weight
}

// Returns what all the other used readings say of the state at a witness's step.
fn Inquiry.others(self, at: Size) -> State<T> {
  require at < @witnesses.size
  claim result.mean.size == @size

  @later[at].applied_to(@earlier[at]).0
}

// Returns the weight that its surprise's verdict would give it.
fn Inquiry.strict_weight(self, at: Size, others: State<T>) -> Weight {
  require at < @witnesses.size, others.mean.size == @size

  Witness { reading, step, .. } = @witnesses[at]
  distance = distance_from(others, reading, step)
  Weight.of(is_let_in(distance, reading, @weights[at].is_used()))
}

fn Inquiry.surprise(self, at: Size, others: State<T>) -> Surprise {
  require at < @witnesses.size, others.mean.size == @size
  claim if succeeds {
    result.step == @witnesses[at].step
      and is_nearly_fair(result, @witnesses[at].reading.sensor.reject_below)
  }

  witness = @witnesses[at]
  judge_again(others, witness.reading, witness.step, @weights[at].is_used())
}

// Tells the next witness what's known once this one has been heard.
fn Inquiry.pass_on(edit self, at: Size) {
  require at < @witnesses.size

  if at == 0 { @most_doubt = 1.0 }
  @most_doubt = max(@most_doubt, @witnesses[at].evidence.gross_doubt_in(@earlier[at]))
  next = @witnesses.get(at + 1) else return
  @earlier[at + 1] = next.reached_from(@heard(at))
}

// Returns what this witness and those before it say of the state at its step.
fn Inquiry.heard(self, at: Size) -> State<T> {
  require at < @witnesses.size
  claim result.mean.size == @size

  weight = @weights[at]
  if weight.is_rejected() { return @earlier[at] }
  @witnesses[at].evidence.weighted(weight.share).applied_to(@earlier[at]).0
}

// Tells the previous witness what this one and those after it say.
fn Inquiry.pass_back(edit self, at: Size) {
  require at < @witnesses.size

  if at == 0 { return }
  witness = @witnesses[at]
  var evidence = @evidence_from(at)
  var size = evidence.gross_size_in(@earlier[at])
  for motion in reverse witness.motions { evidence = evidence.before(motion) }
  size += evidence.gross_size_in(@earlier[at - 1])
  @rounding[at - 1] = @rounding[at] + size * F64(max(witness.motions.size, 1))
  @later[at - 1] = evidence
}

// Returns what this witness and those after it say of the state at its step.
fn Inquiry.evidence_from(self, at: Size) -> Evidence<T> {
  require at < @witnesses.size
  claim result.size() == @size

  weight = @weights[at]
  evidence = if weight.is_rejected() {
    copy @later[at]
  } else {
    @later[at].joined(@witnesses[at].evidence.weighted(weight.share))
  }

  evidence.dulled(@earlier[at], finest_detail * @most_doubt)
}

// Returns the size that this state's doubt is rounded at in the silent steps after its witness. A
// mix that shrinks and grows back is seen far more sharply there than at either end.
fn Inquiry.doubt_in_silence(self, at: Size, state: State<T>) -> F64 {
  require at < @witnesses.size, state.mean.size == @size

  motions = (@witnesses.get(at + 1) else return 0.0).motions
  if motions.size < 2 { return 0.0 }
  var states: List<State<T>> = [state]
  for i, motion in motions[..motions.size - 1] {
    invariant states.size == i + 1 and every each in states { each.mean.size == @size }

    states.push(states[i].moved(motion))
  }

  var evidence = @evidence_from(at + 1), doubt = 0.0
  for i in reverse 1..motions.size {
    evidence = evidence.before(motions[i])
    doubt += evidence.gross_doubt_in(states[i])
  }

  doubt
}

// Fails if T had too few digits for what the later readings tell this witness.
fn Inquiry.check_rounding(self, at: Size) {
  require at < @witnesses.size

  if not has_digits_for<T>(@rounding[at], 1.0) { fail PrecisionLost { step: @witnesses[at].step } }
}

// A reading has its full weight up to half way to its gate. That goes by its own noise alone, so
// that it isn't trusted just because little else is known.
fn lenient_weight<T: Real>(witness: Witness<T>, others: State<T>, manner: Manner) -> Weight {
  require others.mean.size == witness.evidence.size()

  Witness { evidence, gate, .. } = witness
  (miss, limit) = (length(evidence.sight.residuals(others.mean, evidence.values)), gate / 2.0)
  if not miss.is_finite() { return no_weight }
  if miss <= limit { return full_weight }
  distance = if manner == :capped { miss / evidence.doubt_in(others).hypot(1.0) } else { 0.0 }
  Weight { share: limit.sqrt() * distance.max_ignoring_nan(limit).sqrt() / miss }
}

// Whether some rejected reading is so far off that it would still be implausible if all the finite
// ones were used. If those all agreed, each could pull the others by no more than its gate, times
// how much doubt it's held against here.
pub fn Inquiry.has_hopeless_reading(self) -> Bool {
  var furthest = 0.0, pull = 0.0
  for at, witness in @witnesses {
    if @weights[at].is_used() or not witness.is_finite() { continue }
    others = @others(at)
    furthest = max(furthest, @surprise(at, others).distance)
    pull += (witness.gate + 1.0) * (witness.evidence.doubt_in(others) + 1.0)
  }

  furthest > 0.0 and furthest >= pull
}

// Returns the square root of the misfit, which fits in an F64 where the misfit may not. It leaves
// out whatever the span's verdicts have no effect on.
pub fn Inquiry.root_misfit(self) -> F64 {
  var total = 0.0
  for at in @span.first..@span.end {
    witness = @witnesses[at]
    if @weights[at].is_used() {
      total = total.hypot(length(witness.evidence.applied_to(@earlier[at]).1))
    } else if witness.gate.is_finite() and witness.is_finite() {
      total = total.hypot(witness.gate)
    }
  }

  if @span.size() == 0 { return total }
  last = @span.end - 1
  total.hypot(length(@later[last].applied_to(@heard(last)).1))
}

pub fn is_lower(root_misfit: F64, other: F64) -> Bool { root_misfit < other * beyond_rounding }

// Returns each sensor's record. It fails with PrecisionLost if T
// has too few digits to leave out a used reading. Doing that widens some doubt by as many times as
// the reading narrowed it, and the later readings' rounding may then seem to see that doubt.
pub fn Inquiry.surprises(self, model: Model<T>) -> Map<Text, List<Surprise>> {
  proved require all_belong(@witnesses, model)
  claim if succeeds { are_filed(model, @witnesses, result) }

  var surprises = no_surprises(model), widening = 0.0, leak = 0.0
  var silent_leak = 0.0, wildest = 1.0
  for at, witness in @witnesses {
    invariant are_filed(model, @witnesses[..at], surprises)

    others = @others(at)
    surprise = @surprise(at, others)
    silent_leak += max(widening, 1.0) * @doubt_in_silence(at, others)
    if @weights[at].is_used() {
      // A reading's own rounding counts by how hard it pulls.
      size = @later[at].gross_doubt_in(others)
        + witness.evidence.gross_doubt_in(others) * surprise.distance
      leak += widening * size * F64(witness.motions.size + 1)
      widening = max(widening, witness.evidence.doubt_in(others))
      wildest = max(wildest, surprise.distance)
    }

    if not has_digits_for<T>(leak + silent_leak * wildest, 1.0) {
      fail PrecisionLost { step: witness.step }
    }

    surprises[witness.sensor].push(surprise)
  }

  surprises
}

// The claims are written in these terms.

// Whether each sensor's record has a surprise for each of its witnesses, whose verdict follows from
// that sensor's threshold.
pub spec fn are_filed<T: Real>(
  model: Model<T>,
  witnesses: [Witness<T>],
  surprises: Map<Text, List<Surprise>>,
) -> Bool {
  (every name: Text { surprises.has(name) == model.sensors.has(name) })
    and every name, history in surprises {
      history.map(surprise => surprise.step) == steps_heard(name, witnesses)
        and model.sensors.get(name) is some(sensor)
        and every surprise in history { is_nearly_fair(surprise, sensor.reject_below) }
    }
}
