import coloring
import ../tests/real { compare_names }

fn main() -> u8 {
  file: Path = "tmp/names.json"
  codes = [
    compare_names(coloring.vim(), file, "python3 tests/engines.py vim tmp/names.json"),
    compare_names(coloring.textmate(), file, "python3 tests/engines.py textmate tmp/names.json"),
    compare_names(coloring.pygments(), file, "python3 tests/engines.py pygments tmp/names.json"),
  ]

  if codes.all(code => code == 0) { 0 } else { 1 }
}
