import coloring
import ../tests/real

fn main() -> u8 {
  real.compare(
    coloring.pygments(),
    "tmp/pygments.json",
    "python3 tests/engines.py pygments tmp/pygments.json",
  )
}
