#!/bin/sh
# The cold front again, with every station reporting each minute for as long as the checks look back.
# Run it in an empty folder, with the built server's path in PROGRAM and a free port in PORT.
set -e
"$(dirname "$0")/../test/cold_front.py" 1 12
