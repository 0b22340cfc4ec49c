"""Times how long Vim takes to find the color of a long text's last line.

Usage: timing.py RACES. test/vim_speed.stet writes the races.
"""

import json
import pathlib
import resource
import shutil
import subprocess
import sys
import tempfile

VIM_SCRIPT = """
set encoding=utf-8
syntax on
edit text
source syntax.vim
let style = synID(line('$'), 1, 1)->synIDattr('name')->hlget()[0]->get('linksto', '')
call writefile([json_encode([v:errmsg, style])], 'results.json')
qall!
"""


def processor_time():
    """Unlike the clock, this hardly depends on what else the machine is doing."""
    usage = resource.getrusage(resource.RUSAGE_CHILDREN)
    return usage.ru_utime + usage.ru_stime


def run(syntax, text):
    """Returns the seconds that Vim took, and the style that the last line begins with."""
    with tempfile.TemporaryDirectory() as name:
        folder = pathlib.Path(name)
        (folder / "syntax.vim").write_text(syntax, encoding="utf-8")
        (folder / "text").write_text(text, encoding="utf-8")
        (folder / "color.vim").write_text(VIM_SCRIPT)
        command = ["vim", "-Nesn", "-u", "NONE", "-i", "NONE", "-S", "color.vim"]
        before = processor_time()
        subprocess.run(command, cwd=folder, stdin=subprocess.DEVNULL, timeout=120)
        seconds = processor_time() - before
        error, style = json.loads((folder / "results.json").read_text())

    assert not error, error
    return seconds, style


def main(races_file):
    if not shutil.which("vim"):
        print("Vim isn't installed")
        sys.exit(77)

    with open(races_file, encoding="utf-8") as source:
        races = json.load(source)

    lost = []
    for race in races:
        other, _ = run(race["yardstick"], race["text"])
        seconds, style = min(run(race["syntax"], race["text"]) for _ in range(2))
        _, commented = run(race["syntax"], "/*\n" + race["text"])
        print(f"{race['name']}: {seconds:.2f} s against {other:.2f} s, {style} or {commented}")
        if seconds > race["most"] * other or (style, commented) != (race["style"], "Comment"):
            lost.append(race["name"])

    assert races and not lost, lost


main(*sys.argv[1:])
