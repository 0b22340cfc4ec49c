import coloring
import ../tests/real

fn main() -> u8 {
  real.compare(coloring.vim(), "tmp/vim.json", "python3 tests/engines.py vim tmp/vim.json")
}
