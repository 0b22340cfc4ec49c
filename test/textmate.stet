import coloring
import ../tests/real

fn main() -> u8 {
  real.compare(
    coloring.textmate(),
    "tmp/textmate.json",
    "python3 tests/engines.py textmate tmp/textmate.json",
  )
}
