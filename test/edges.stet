// Holds the hardest records that 16 digits are trusted with against 31. For a longer search, with
// every twist, subject and edge, give it the first seed, the number of seeds and the longest
// record.
import ../tests/helpers/edge_search { Subject, Twist, search }

// A longer search found these. Each is wrong in F64s if one of Rounding's checks is left out.
const hard_seeds = [5602]

fn main() {
  numbers = Env.args().map(arg => arg.to_int() else panic("not a number"))
  if numbers is [first, count, longest] {
    for twist in Twist.all {
      for subject in Subject.all {
        search(:f64, :pair, twist, List.filled_by(count, i => first + i), longest, subject)
        search(:pair, :long, twist, List.filled_by(count / 20, i => first + i), longest, subject)
      }
    }

    return
  }

  search(:f64, :pair, :plain, List.filled_by(400, i => i) + hard_seeds, 5000)
}
