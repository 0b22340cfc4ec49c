import coloring
import ../tests/real { compare_long_escapes }

fn main() -> u8 {
  file: Path = "tmp/escapes.json"
  codes = [
    compare_long_escapes(coloring.vim(), file, "python3 tests/engines.py vim tmp/escapes.json"),
    compare_long_escapes(
      coloring.textmate(),
      file,
      "python3 tests/engines.py textmate tmp/escapes.json",
    ),
    compare_long_escapes(
      coloring.pygments(),
      file,
      "python3 tests/engines.py pygments tmp/escapes.json",
    ),
  ]

  if codes.all(code => code == 0) { 0 } else { 1 }
}
