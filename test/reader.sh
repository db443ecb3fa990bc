#!/bin/sh
# Reads saved tables of both kinds with the Python that's in README.md. tests/reader has the checks.
. test/support/common.sh

readme_code 'The arrays' > "$work/reader.py"
stet build tests/reader/main.stet --dev -o "$work/print_tables"
PYTHONPATH=$work python3 tests/reader/checks.py "$work/print_tables"
