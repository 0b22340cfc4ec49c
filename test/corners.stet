import coloring
import ../tests/real { compare_corners }

fn main() -> u8 {
  file: Path = "tmp/corners.json"
  codes = [
    compare_corners(coloring.vim(), file, "python3 tests/engines.py vim tmp/corners.json"),
    compare_corners(
      coloring.textmate(),
      file,
      "python3 tests/engines.py textmate tmp/corners.json",
    ),
    compare_corners(
      coloring.pygments(),
      file,
      "python3 tests/engines.py pygments tmp/corners.json",
    ),
  ]

  if codes.all(code => code == 0) { 0 } else { 1 }
}
