// Changes an inquiry's verdicts until they agree with one another.
//
// Using a reading adds its squared distance from the others to the misfit, and rejecting it adds
// its gate's. So putting one verdict right lowers the misfit, and that can't go on forever. Putting
// several right at once could raise it, so each is judged knowing of all the changes before it.
import ../kalman { PrecisionLost }
import ./belief { State }
import ./gate { distance_from, is_let_in }
import ./inquiry { Inquiry, Span, Weight, full_weight, no_weight }
import ./real { Real, length }
import ./witness { Witness }

// How many readings and steps to either side of a changed verdict are looked at again right away.
const neighborhood = 16

// How many rounds of sweeps take in the whole record at first. In most records, the verdicts agree
// by then.
const patience = 3

// How far a leap is tried, in turn, as a multiple of the way that the state has just come.
const strides = [2.0, 1.0, 0.4, 0.1]

// One misfit only counts as lower than another if its root is below this share of the other's. So
// rounding doesn't choose between two that are equal.
const beyond_rounding = 1.0 - 1e-10

// What a sweep does with a reading that's far from the others.
type Manner =
  | capped  // It pulls the state by a few deviations, however far off it is. So a majority wins.
  | fading  // It pulls less the further off it is.
  | strict  // It's rejected if it's implausible.

pub type Way = on | back

// Looks for weights from which verdicts come to agree at a low misfit. A rejected reading has no
// say, so no single change can unseat a wild one that has had all its neighbors rejected. Here a
// reading is only weakened, and so several that agree can outvote one that doesn't.
//
// It's likeliest to be misled by the readings that it hears first, which `way` decides.
pub fn guess<T: Real>(edit inquiry: Inquiry<T>, way: Way) {
  if way == :back {
    for at in 0..inquiry.witnesses.size { inquiry.pass_on(at) }
    _ = sweep(edit inquiry, :back, :capped)
  }

  _ = sweep(edit inquiry, :on, :capped)
  for manner in [Manner.capped, :fading, :fading] {
    _ = sweep(edit inquiry, :back, manner)
    _ = sweep(edit inquiry, :on, manner)
  }
}

// Changes verdicts until they all agree. Each round sweeps both ways, since one change can call for
// a long run of others on either side.
//
// Where the truth drifts away from the model, a stretch of used readings may creep along the whole
// record, by a few readings in each round. So a search that goes on for long keeps to where the
// verdicts are changing, and leaps ahead in the way that they're going.
pub fn reconcile<T: Real>(edit inquiry: Inquiry<T>) {
  var cycles = CycleWatch { seen: inquiry.weights }, narrowing = NarrowingTimer {}
  var leaps = LeapTimer {}, origin = copy inquiry.weights
  loop {
    is_whole = inquiry.span.size() == inquiry.witnesses.size
    changed = sweep(edit inquiry, :back, :strict) else {
      if is_whole { return }
      focus_around(edit inquiry, inquiry.span, inquiry.span.size())
      continue
    }

    _ = sweep(edit inquiry, :on, :strict)
    if cycles.is_repeat(inquiry.weights) {
      fail PrecisionLost { step: inquiry.witnesses[changed].step }
    }

    is_leap_due = leaps.count_round()
    if is_whole and narrowing.count_round() {
      origin = copy inquiry.weights
      focus_around(edit inquiry, Span { first: changed, end: changed + 1 }, 0)
    } else if is_leap_due and changes_since(inquiry, origin) is some((changes, count)) {
      // A stretch that moves by one reading changes two verdicts, and its edges may be ragged.
      focus_around(edit inquiry, changes, count + changes.size() / 8)
      leaps.restart(leap(edit inquiry, edit origin))
    }
  }
}

// Notices a round that ends with the same verdicts as an earlier one. Only rounding beyond the
// gate's leeway can bring that about.
type CycleWatch { seen: List<Weight>, rounds: u64 = 0 }

// Any cycle is noticed, since the weights that are kept for comparison are replaced ever less
// often.
fn CycleWatch.is_repeat(edit self, weights: [Weight]) -> Bool {
  if weights == @seen { return true }
  @rounds = @rounds.saturating_add(1)
  if @rounds.count_ones() == 1 { @seen = copy weights }
  false
}

// Changes that are far apart may have nothing to do with each other. So now and then the search
// starts from just one, and takes in no more than that needs.
type NarrowingTimer { whole_rounds: u64 = 0, due_at: u64 = patience }

// Counts a round that took in the whole record, and returns whether it's time to narrow the span.
fn NarrowingTimer.count_round(edit self) -> Bool {
  @whole_rounds = @whole_rounds.saturating_add(1)
  if @whole_rounds != @due_at { return false }
  @due_at = @due_at.saturating_mul(4)
  true
}

// A leap that doesn't help costs several sweeps, so each such one doubles the wait for the next.
type LeapTimer { wait: u64 = 1, rounds_left: u64 = patience }

// Returns whether it's time to try a leap.
fn LeapTimer.count_round(edit self) -> Bool {
  if @rounds_left > 0 { @rounds_left -= 1 }
  @rounds_left == 0
}

fn LeapTimer.restart(edit self, has_helped: Bool) {
  @wait = if has_helped { 1 } else { @wait.saturating_mul(2) }
  @rounds_left = @wait
}

// Returns the part of the span in which the weights are no longer these, and how many have changed.
fn changes_since<T: Real>(inquiry: Inquiry<T>, origin: [Weight]) -> (Span, Size)? {
  require origin.size == inquiry.witnesses.size
  claim if result is some((changes, _)) { changes.end <= inquiry.witnesses.size }

  var changes: Span? = none, count = 0
  for at in inquiry.span.first..inquiry.span.end {
    if inquiry.weights[at] == origin[at] { continue }
    changes = Span { first: changes?.first else at, end: at + 1 }
    count += 1
  }

  (try changes, count)
}

// Turns to these witnesses, with a neighborhood and this many more on either side.
fn focus_around<T: Real>(edit inquiry: Inquiry<T>, middle: Span, extra: Int) {
  require middle.end <= inquiry.witnesses.size, 0 <= extra <= 2 * Size.largest()

  margin = extra + neighborhood
  end = min(middle.end + margin, inquiry.witnesses.size)
  inquiry.focus(Span { first: max(middle.first - margin, 0), end })
}

// Tries the verdicts that the state would give if it went further in the way that it has come since
// it had the origin's weights. It keeps them if they lower the misfit, and returns whether it did.
// Either way, the weights that it leapt from are the new origin.
fn leap<T: Real>(edit inquiry: Inquiry<T>, edit origin: [Weight]) -> Bool {
  require origin.size == inquiry.witnesses.size

  Span { first, end } = inquiry.span
  inquiry.look_back()
  weights = copy inquiry.weights[first..end]
  (root_misfit, most_doubt) = (inquiry.root_misfit(), inquiry.most_doubt)
  states = List.filled_by(end - first, i => inquiry.others(first + i))
  inquiry.reweigh(origin[first..end])
  inquiry.look_back()
  means = List.filled_by(end - first, i => inquiry.others(first + i).mean)
  for i, weight in weights { origin[first + i] = weight }

  for stride in strides {
    // Going too far may overflow, which is no fault of the record's.
    leapt = misfit_beyond(edit inquiry, states, means, stride) catch _ { F64.infinity() }
    if is_lower(leapt, root_misfit) { return true }
    inquiry.most_doubt = most_doubt
  }

  inquiry.reweigh(weights)
  false
}

// Judges the span by these states, once they've gone on from these means by this stride. It takes
// up those verdicts, and returns the root of their misfit.
fn misfit_beyond<T: Real>(
  edit inquiry: Inquiry<T>,
  states: [State<T>],
  means: [List<T>],
  stride: F64,
) -> F64 {
  require states.size == inquiry.span.size(), means.size == inquiry.span.size()
  proved require every state in states { state.mean.size == inquiry.size }
  proved require every mean in means { mean.size == inquiry.size }

  weights = List.filled_by(states.size, i => {
    strict_weight(inquiry, inquiry.span.first + i, states[i].beyond(means[i], stride))
  })

  inquiry.reweigh(weights)
  inquiry.root_misfit()
}

pub fn is_lower(root_misfit: F64, other: F64) -> Bool { root_misfit < other * beyond_rounding }

// Weighs each witness of the span again in turn, and returns one whose weight it changed, if there
// is one.
//
// A run of changes often stalls until one just behind it is made. If that took a whole sweep each
// time, the time would grow with the square of the run's length. So a strict sweep turns around for
// a moment wherever a run ends.
fn sweep<T: Real>(edit inquiry: Inquiry<T>, way: Way, manner: Manner) -> Int? {
  claim if succeeds and result is some(place) { 0 <= place < inquiry.witnesses.size }

  Span { first, end } = inquiry.span
  count = end - first
  if count == 0 { return none }
  var at = if way == :on { first } else { end - 1 }, heading = way
  var changed: Int? = none, latest: Size? = none, turns_left = count
  loop {
    invariant first <= at < end and end <= inquiry.witnesses.size and (heading == way or count > 1)
    invariant if latest is some(place) { first <= place < end }
    decreases (
      turns_left,
      if heading == way { 0 } else { 1 },
      if heading == :on { end - at } else { at },
    )

    if weigh_again(edit inquiry, at, manner) { (changed, latest) = (at, at) }
    is_last = at == if heading == :on { end - 1 } else { first }
    if heading != way {
      if is_last or (latest is some(place) and is_past(inquiry.witnesses, at, place, heading)) {
        (heading, latest) = (way, none)
      }
    } else if is_last {
      return changed
    } else if manner == :strict
        and turns_left > 0
        and latest is some(place)
        and is_past(inquiry.witnesses, at, place, way) {
      heading = if way == :on { :back } else { :on }
      turns_left -= 1
    }

    if heading == :on {
      inquiry.pass_on(at)
      at += 1
    } else {
      inquiry.pass_back(at)
      at -= 1
    }
  }
}

// Whether this witness is beyond the other's neighborhood, going this way.
fn is_past<T: Real>(witnesses: [Witness<T>], at: Size, other: Size, way: Way) -> Bool {
  require at < witnesses.size, other < witnesses.size
  claim if result {
    if way == :on { at > other } else { at < other }
  }

  (first, last) = if way == :on { (other, at) } else { (at, other) }
  min(last - first, witnesses[last].step - witnesses[first].step) >= neighborhood
}

// Returns whether the weight changed.
fn weigh_again<T: Real>(edit inquiry: Inquiry<T>, at: Size, manner: Manner) -> Bool {
  require at < inquiry.witnesses.size

  // The first sweeps of a guess needn't be precise, and may meet far more doubt than the rest.
  if manner != :capped { inquiry.check_later(at) }
  others = inquiry.others(at)
  weight = if manner == :strict {
    strict_weight(inquiry, at, others)
  } else {
    lenient_weight(inquiry.witnesses[at], others, manner)
  }

  inquiry.set_weight(at, weight)
}

// Returns the weight that its surprise's verdict would give it.
fn strict_weight<T: Real>(inquiry: Inquiry<T>, at: Size, others: State<T>) -> Weight {
  require at < inquiry.witnesses.size, others.mean.size == inquiry.size

  Witness { reading, step, .. } = inquiry.witnesses[at]
  distance = distance_from(others, reading, step)
  Weight.of(is_let_in(distance, reading, inquiry.weights[at].is_used()))
}

// A reading has its full weight up to half way to its gate. That goes by its own noise alone, so
// that it isn't trusted just because little else is known.
fn lenient_weight<T: Real>(witness: Witness<T>, others: State<T>, manner: Manner) -> Weight {
  require others.mean.size == witness.evidence.size()

  Witness { evidence, gate, .. } = witness
  (miss, limit) = (length(evidence.sight.residuals(others.mean, evidence.values)), gate / 2.0)
  if not miss.is_finite() { return no_weight }
  if miss <= limit { return full_weight }
  distance = if manner == :capped { miss / evidence.doubt_in(others).hypot(1.0) } else { 0.0 }
  Weight { share: limit.sqrt() * distance.max_ignoring_nan(limit).sqrt() / miss }
}
