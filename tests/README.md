# Finding and adding a test
`stet test` runs the tests, and `stet test --scripts` also runs the scripts in test/. The package's
README.md says what's proved and what's tested.

## Where a test goes
A module's own tests are beside it, in core/. Those that call `smooth` go by feature:

| File | What it's about |
|-|-|
| ../kalman.tests | The basic rules, on records that are small enough to work out by hand |
| agreement.tests | The default judge, on any model and record |
| whole_record.tests | `judge_by: :whole_record` |
| signals.tests | `signals_of` |
| carrying_on.tests | A returned estimate as the next call's start |
| wide_sensors.tests | Sensors with many values |
| unrelated.tests | Components that have nothing to do with the rest |
| unknown_start.tests, vagueness.tests | Huge variances, with worked answers and on drawn records |
| long_records.tests | Rounding that builds up over many steps |
| wild_readings.tests | Wild readings that are used |
| regrowth.tests | A state that shrinks past an F64's range |
| extremes.tests | Overflow, lost precision and other ends of the range |
| numbers.tests | The arithmetic with 16, 31 and 307 digits |

A test's title should say what broke when it's the only line that you see.

## Which records to use
These are in helpers/. Samples, voyages and ordeals are drawn from a seed, and each is a `Trial`,
which is a model and a record.

| Use | When |
|-|-|
| A scene, from scenes.tests | You can work out the answer. A scene is a fixed, everyday model, and `steps` writes its record |
| A sample, from samples.tests | A rule has to hold of any input. A sample has up to 6 steps, with singular matrices, missing values and uneven steps, and easy numbers. Start here |
| A voyage, from voyages.stet | Rounding needs time to build up. A voyage is as long, as vague and as far from zero as you ask, with little motion noise. You can then silence it, or add glitches |
| An ordeal, from ordeals.stet | A wild reading magnifies the rounding. An ordeal is short, with fast motions and nearly singular covariances |

crowd.tests puts any of those among unrelated components.

## How to check the answer
helpers/checks.tests makes a call and holds it against the reference. Use `check_short` or
`check_long` for the default judge, `check_whole` for the whole record, and `check_signals` for
signals. For a worked answer, use `is_about`, `are_about` or `is_off_by` from helpers/accuracy.stet,
which has the tolerances.

reference.tests is the plain version of the package, and exact.tests has its 450-digit numbers. They
must share no code with the package, however alike they look, or one slip would change both. The
same goes for the spec functions, core/replay.stet and core/well_formed.stet.

## The scripts
An edge search makes each drawn record as hard as a number of digits is trusted with, and holds its
answer against the next number's. helpers/edge_search.stet does that for all six.

| In test/ | What it searches | Digits |
|-|-|-|
| edges.stet | Plain voyages of up to 5,000 steps. With arguments, it runs a longer search of every kind | 16 |
| pair_edges.stet | Plain voyages of up to 1,000 steps | 31 |
| twisted_edges.stet | Voyages that are mostly silent, or that have glitches | 16 |
| wild_edges.stet | Ordeals, by either judge and for signals | 16 and 31 |
| whole_edges.stet | Every kind of record, judged by the whole record | 16 and 31 |
| signal_edges.stet | The signals of every kind of record | 16 and 31 |

| Also in test/ | What it checks |
|-|-|
| long_record.stet | The variances and the rate of rejections, over a million simulated steps |
| creeping.sh, whole_track.sh, wide_sensor.sh | The processor time of a program in bench/, through bench/timed.sh |
| first_use.sh | That adding the package is quick, and that README.md's examples print what it shows |
| guards.sh | That an unproved guard in any module fails the gate |

The gate doesn't run slow/, so run its scripts yourself, from the package's folder. There,
creeping.sh times longer records, and strict_caller.sh proves a program that says
`must only panic explicitly`.
