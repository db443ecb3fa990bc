"""Checks README.md's reader. Each check asks the program in reader.sh for its own tables."""

import json
import subprocess
import sys

import reader

GETS = [reader.get, reader.get_compact]

# What each of that program's choices should read as.
CHOICES = {
    "u8": [0, 7, 255],
    "i8": [0, -128, 127],
    "u16": [0, 7, 65535],
    "Int": [0, -2**63, 2**63 - 1],
    "F64": [0.5, -0.0, "NaN"],
    "Bool": [False, True],
    "Ascii": ["A", "B", "="],
    "Char": [".", "A", "é"],
    "Text": ["", "Bw==", "stop"],
    "u8?": [None, 0, 255],
    "Action": ["error", {"shift": 0}, {"shift": 1}],
}


def printed(name):
    return subprocess.check_output([sys.argv[1], name], encoding="utf-8").splitlines()


def both_forms(name):
    ordinary, compact = printed(name)
    return zip(GETS, [reader.load(ordinary), reader.load(compact)])


def lines_of(compact):
    rows, columns = range(len(compact["offsets"])), range(compact["columns"])
    return [" ".join(reader.get_compact(compact, row, column) for column in columns) for row in rows]


def check_answers_as_get_does():
    lines = printed("lookups")
    assert len(lines) == 200
    for line in lines:
        ordinary, compact, lookups = line.split("\t")
        for row, column, *answers in json.loads(lookups):
            for get, saved, expected in zip(GETS, [ordinary, compact], answers):
                found = get(reader.load(saved), row, column)
                assert [found] == (expected or [reader.OUTSIDE]), f"{saved}: {row}, {column} is {found}"


def check_rows_that_share():
    [saved] = printed("shared")
    found = lines_of(reader.load(saved))
    assert found == ["s1 r1 s2 r1", "s1 r2 s2 r2", "s1 e s2 e", "s1 e s3 e", "e s1 e s2"], found


def check_changed_table():
    [saved] = printed("changed")
    found = lines_of(reader.load(saved))
    assert found == ["s7 r1 r1 r1 r1", "r2 r2 r2 r2 r2", "e s2 e s2 r5"], found


def check_cells_outside():
    for get, actions in both_forms("actions"):
        assert get(actions, 0, 0) == "s1"
        for row, column in [(0, 5), (0, -1), (-1, 1), (3, 0)]:
            found = get(actions, row, column)
            assert not isinstance(found, str), f"row {row}, column {column} reads as {found}"
            assert found is reader.OUTSIDE


def check_none_is_not_outside():
    for get, optionals in both_forms("optionals"):
        assert get(optionals, 0, 1) is None
        assert get(optionals, 0, 2) is reader.OUTSIDE and reader.OUTSIDE is not None


def check_every_type():
    """How a list is written in JSON depends on the type of its items."""
    seen = set()
    for line in printed("types"):
        name, grid, ordinary, compact = line.split("\t")
        seen.add(name)
        for get, saved in zip(GETS, [ordinary, compact]):
            table = reader.load(saved)
            for row, picks in enumerate(json.loads(grid)):
                found = [get(table, row, column) for column in range(len(picks))]
                expected = [CHOICES[name][pick] for pick in picks]

                # repr tells -0.0 from 0.0, and False from 0.
                assert repr(found) == repr(expected), f"{name}: row {row} is {found}, not {expected}"

    assert seen == set(CHOICES)


check_answers_as_get_does()
check_rows_that_share()
check_changed_table()
check_cells_outside()
check_none_is_not_outside()
check_every_type()
