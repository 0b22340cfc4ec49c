"""Loads definition files into an editor's own engine, and compares its colors with those expected.

Usage: engines.py ENGINE CASES. tests/real.stet writes the cases.

An engine is a function of a file and some texts. It returns the style of each character of each.
"""

import json
import sys


def skip(reason):
    print(reason)
    sys.exit(77)


def pygments(file, texts):
    try:
        import pygments as _
    except ImportError:
        skip("Pygments isn't installed")

    module = {}
    exec(file["text"], module)
    lexer = module[module["__all__"][0]]()

    def name(token):
        return "" if token == ("Text",) else ".".join(token)

    return [
        [name(token) for _, token, part in lexer.get_tokens_unprocessed(text) for _ in part]
        for text in texts
    ]


def visible(text, styles):
    """Pairs each character with its style. A line break has no color that anyone could see."""
    return [pair for pair in zip(text, styles, strict=True) if pair[0] != "\n"]


def main(engine, cases_file):
    color = {"pygments": pygments}[engine]
    with open(cases_file, encoding="utf-8") as source:
        cases = json.load(source)

    count = 0
    for case in cases:
        texts = [sample["text"] for sample in case["samples"]]
        for sample, styles in zip(case["samples"], color(case["file"], texts), strict=True):
            expected, found = visible(sample["text"], sample["styles"]), visible(sample["text"], styles)
            if expected != found:
                at = next(at for at in range(len(found)) if expected[at] != found[at])
                print(case["file"]["text"])
                print(f"seed {case['seed']}: {sample['text']!r}")
                print(f"visible character {at} is {found[at]}, and should be {expected[at]}")
                sys.exit(1)
            count += 1

    assert count > 0
    print(f"{engine} agrees on {count} texts in {len(cases)} languages")


main(*sys.argv[1:])
