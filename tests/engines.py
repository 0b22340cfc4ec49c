"""Loads definition files into an editor's own engine, and compares its colors with those expected.

Usage: engines.py JOBS. tests/real.stet writes the jobs, and each names its engine.

An engine is a function of a file and some texts. It returns the style of each character of each.
"""

import ctypes
import ctypes.util
import functools
import json
import pathlib
import shutil
import subprocess
import sys
import tempfile
import unicodedata


class Missing(Exception):
    """This machine doesn't have an engine."""


def skip(reason):
    raise Missing(reason)


def pygments(file, texts):
    try:
        import pygments as _
    except ImportError:
        skip("Pygments isn't installed")

    module = {}
    exec(file["text"], module)
    lexer = module[module["__all__"][0]]()

    def name(token):
        return "" if token == ("Text",) else ".".join(token)

    return [
        [name(token) for _, token, part in lexer.get_tokens_unprocessed(text) for _ in part]
        for text in texts
    ]


class Region(ctypes.Structure):
    _fields_ = [
        ("allocated", ctypes.c_int),
        ("count", ctypes.c_int),
        ("starts", ctypes.POINTER(ctypes.c_int)),
        ("ends", ctypes.POINTER(ctypes.c_int)),
    ]


class Oniguruma:
    """The library that runs a TextMate grammar's expressions."""

    def __init__(self):
        self.library = ctypes.CDLL(ctypes.util.find_library("onig") or skip("Oniguruma isn't installed"))
        self.utf8 = ctypes.pointer(ctypes.c_char.in_dll(self.library, "OnigEncodingUTF8"))
        self.library.onig_initialize(ctypes.byref(self.utf8), 1)
        self.library.onig_region_new.restype = ctypes.POINTER(Region)
        self.region = self.library.onig_region_new()

    @functools.cache
    def compile(self, expression):
        source = ctypes.create_string_buffer(expression.encode("ascii"))
        regex, error = ctypes.c_void_p(), ctypes.create_string_buffer(64)
        syntax = ctypes.c_void_p.in_dll(self.library, "OnigDefaultSyntax")
        end = ctypes.byref(source, len(expression))
        status = self.library.onig_new(ctypes.byref(regex), source, end, 0, self.utf8, syntax, error)
        assert status == 0, expression
        return regex

    def search(self, expression, line, at):
        """Returns where each group of the first match starts and ends, or None."""
        text = ctypes.create_string_buffer(line)
        start, end = ctypes.byref(text, at), ctypes.byref(text, len(line))
        if self.library.onig_search(self.compile(expression), text, end, start, end, self.region, 0) < 0:
            return None
        found = self.region.contents
        return [(found.starts[group], found.ends[group]) for group in range(found.count)]


oniguruma = functools.cache(Oniguruma)


def textmate(file, texts):
    """Follows TextMate's manual: the earliest match in a line wins, and a tie goes to the end
    pattern, and then to the rule that's listed first."""
    grammar = json.loads(file["text"])
    for state in grammar["repository"].values():
        for rule in state["patterns"]:
            for key in rule.keys() & {"match", "begin", "end"}:
                oniguruma().compile(rule[key])

    def color_line(line, stack):
        scopes = []
        while len(scopes) < len(line):
            inside = stack[-1]
            [include] = inside["patterns"]
            rules = grammar["repository"][include["include"][1:]]["patterns"]
            tries = [("end", inside)] if "end" in inside else []
            tries += [("match" if "match" in rule else "begin", rule) for rule in rules]
            matches = [(oniguruma().search(rule[key], line, len(scopes)), key, rule) for key, rule in tries]
            matches = [match for match in matches if match[0]]
            if not matches:
                return scopes + [inside.get("contentName")] * (len(line) - len(scopes))

            groups, key, rule = min(matches, key=lambda match: match[0][0][0])
            scopes += [inside.get("contentName")] * (groups[0][0] - len(scopes))
            scope = rule.get("name")
            if key != "match":
                captures = rule[key + "Captures"].items()
                [scope] = [named.get("name") for group, named in captures if groups[int(group)] == groups[0]]
                stack.append(rule) if key == "begin" else stack.pop()
            scopes += [scope or inside.get("contentName")] * (groups[0][1] - len(scopes))
        return scopes

    def color(text):
        stack, styles = [grammar], []
        for line in text.encode().splitlines(keepends=True):
            for byte, scope in zip(line, color_line(line, stack), strict=True):
                style = (scope or "").removesuffix(grammar["scopeName"].removeprefix("source"))
                if byte & 0xC0 != 0x80:
                    styles.append("" if style == "meta.embedded" else style)
        return styles

    return [color(text) for text in texts]


# Vim reads a line more hastily if it's only on its way to a later one. So each text is colored
# twice: from its first line down, and afresh from its last line up.
VIM_SCRIPT = """
set encoding=utf-8
syntax on
function Styles(row)
  let styles = []
  for at in range(strchars(getline(a:row)))
    let group = synIDattr(synID(a:row, byteidxcomp(getline(a:row), at) + 1, 1), 'name')
    call add(styles, empty(group) ? '' : get(hlget(group)[0], 'linksto', ''))
  endfor
  return styles + ['']
endfunction
let [downward, upward] = [[], []]
for lines in json_decode(join(readfile('texts.json')))
  enew!
  call setline(1, lines)
  source syntax.vim
  call add(downward, range(1, line('$'))->map('Styles(v:val)')->flatten())
  syntax clear
  source syntax.vim
  call add(upward, range(line('$'), 1, -1)->map('Styles(v:val)')->reverse()->flatten())
  syntax clear
endfor
call writefile([json_encode([v:errmsg, downward, upward])], 'results.json')
qall!
"""


def vim(file, texts):
    if not shutil.which("vim"):
        skip("Vim isn't installed")

    with tempfile.TemporaryDirectory() as name:
        folder = pathlib.Path(name)
        (folder / "syntax.vim").write_text(file["text"], encoding="utf-8")
        (folder / "texts.json").write_text(json.dumps([text.split("\n")[:-1] for text in texts]))
        (folder / "color.vim").write_text(VIM_SCRIPT)
        command = ["vim", "-Nesn", "-u", "NONE", "-i", "NONE", "-S", "color.vim"]
        subprocess.run(command, cwd=folder, stdin=subprocess.DEVNULL, timeout=60)
        error, downward, upward = json.loads((folder / "results.json").read_text())

    assert not error, error + "\n" + file["text"]
    for text, down, up in zip(texts, downward, upward, strict=True):
        assert down == up, f"{file['text']}{text!r} is {down} from above, and {up} from below"
    return downward


def visible(engine, text, styles):
    """Pairs each character with its style. A line break has no color that anyone could see, and Vim
    draws a combining mark in the color of the character before it."""

    def is_hidden(c):
        return c == "\n" or (engine == "vim" and unicodedata.category(c).startswith("M"))

    return [pair for pair in zip(text, styles, strict=True) if not is_hidden(pair[0])]


def compare(engine, color, jobs):
    count = 0
    for job in jobs:
        texts = [sample["text"] for sample in job["samples"]]
        for sample, styles in zip(job["samples"], color(job["file"], texts), strict=True):
            expected = visible(engine, sample["text"], sample["styles"])
            found = visible(engine, sample["text"], styles)
            if expected != found:
                at = next(at for at in range(len(found)) if expected[at] != found[at])
                print(job["file"]["text"])
                print(repr(sample["text"]))
                print(f"in {engine}, visible character {at} is {found[at]}, and should be {expected[at]}")
                sys.exit(1)
            count += 1

    assert count > 0
    print(f"{engine} agrees on {count} texts in {len(jobs)} languages")


def main(jobs_file):
    with open(jobs_file, encoding="utf-8") as source:
        jobs = json.load(source)

    # An engine that's missing doesn't keep the others from being tried.
    code = 0
    for engine, color in {"pygments": pygments, "textmate": textmate, "vim": vim}.items():
        try:
            compare(engine, color, [job for job in jobs if job["engine"] == engine])
        except Missing as reason:
            print(reason)
            code = 77

    sys.exit(code)


main(*sys.argv[1:])
