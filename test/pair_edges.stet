// Holds the hardest records that 31 digits are trusted with against 307.
import ../tests/helpers/edge_search { search }

fn main() {
  search(:pair, :long, :voyage(:plain), List.filled_by(30, i => i), 1000)
}
