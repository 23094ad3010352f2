// The two errors that only an inquiry has. core/rounding.stet lists them with all the others.
import ./belief { State }
import ./inquiry { Inquiry }
import ./real { Real }
import ./rounding { has_digits_for }

// The sizes that some evidence has been rounded at on its way back, added up, in deviations.
pub data CarryingError { size: F64 = 0.0 }

// Returns the error once evidence of this size has been carried back through this many motions.
pub fn CarryingError.after(self, size: F64, motion_count: Size) -> CarryingError {
  CarryingError { size: @size + size * F64(max(motion_count, 1)) }
}

pub fn CarryingError.is_small<T: Real>(self) -> Bool { has_digits_for<T>(@size, 1.0) }

// Leaving out a used reading widens some doubt by as many times as the reading narrowed it. The
// later readings' rounding may then seem to see that doubt.
pub data Leak {
  // The most that leaving out a used reading has widened some doubt, so far.
  widening: F64 = 0.0,
  // The most deviations that a used reading has been off by.
  wildest: F64 = 1.0,
  // The sizes that the widened doubt has been rounded at, added up.
  at_readings: F64 = 0.0,
  in_silences: F64 = 0.0,
}

// Counts the next witness, which is this far from what the others say.
pub fn Leak.add<T: Real>(
  edit self,
  inquiry: Inquiry<T>,
  at: Size,
  others: State<T>,
  distance: F64,
) {
  require at < inquiry.witnesses.size, others.mean.size == inquiry.size

  @in_silences += max(@widening, 1.0) * doubt_in_silence(inquiry, at, others)
  if not inquiry.weights[at].is_used() { return }

  // A reading's own rounding counts by how hard it pulls.
  witness = inquiry.witnesses[at]
  size =
    inquiry.later[at].gross_doubt_in(others) + witness.evidence.gross_doubt_in(others) * distance
  @at_readings += @widening * size * F64(witness.motions.size + 1)
  @widening = max(@widening, witness.evidence.doubt_in(others))
  @wildest = max(@wildest, distance)
}

pub fn Leak.is_small<T: Real>(self) -> Bool {
  has_digits_for<T>(@at_readings + @in_silences * @wildest, 1.0)
}

// Returns the size that this state's doubt is rounded at in the silent steps after its witness. A
// mix that shrinks and grows back is seen far more sharply there than at either end.
fn doubt_in_silence<T: Real>(inquiry: Inquiry<T>, at: Size, state: State<T>) -> F64 {
  require at < inquiry.witnesses.size, state.mean.size == inquiry.size

  motions = (inquiry.witnesses.get(at + 1) else return 0.0).motions
  if motions.size < 2 { return 0.0 }
  var states: List<State<T>> = [state]
  for i, motion in motions[..motions.size - 1] {
    invariant states.size == i + 1 and every each in states { each.mean.size == inquiry.size }

    states.push(states[i].moved(motion))
  }

  var evidence = inquiry.evidence_from(at + 1), doubt = 0.0
  for i in reverse 1..motions.size {
    evidence = evidence.before(motions[i])
    doubt += evidence.gross_doubt_in(states[i])
  }

  doubt
}
