import system { FakeDisk, FakeStdout }

with Fs, Disk, FileInfo, FileControl = FakeDisk.new()

test "the demo writes a file for each editor, and says what Pocket can't do" {
  var stdout = FakeStdout.new()
  code = with Console = edit stdout { main() }
  expect code == 0

  printed = stdout.out.utf8_lossy()
  expect printed.starts_with("keyword     for\nplain       index\nkeyword     in\n")
  expect printed.contains(`the start of embedded code "${" means nothing inside a string`)

  name = each("kelp.tmLanguage.json", "kelp.vim", "kelp_lexer.py", "kelp.pocket")
  expect io.read_text("tmp/kelp/{name}").contains("let|fn|if|else|for|in|return")
}
