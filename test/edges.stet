// Holds the hardest records that 16 digits are trusted with against 31. For a longer search, with
// every source, subject and edge, give it the first seed, the number of seeds and the longest
// record.
import ../tests/helpers/edge_search { Subject, all_sources, search }

// A longer search found these. Each is wrong in F64s if one of Rounding's checks is left out.
const hard_seeds = [5602]

fn main() {
  numbers = Env.args().map(arg => arg.to_int() else panic("not a number"))
  if numbers is [first, count, longest] {
    for source in all_sources() {
      for subject in Subject.all {
        search(:f64, :pair, source, List.filled_by(count, i => first + i), longest, subject)
        search(:pair, :long, source, List.filled_by(count / 20, i => first + i), longest, subject)
      }
    }

    return
  }

  search(:f64, :pair, :voyage(:plain), List.filled_by(400, i => i) + hard_seeds, 5000)
}
