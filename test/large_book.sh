#!/bin/sh
# Fills the built server with a larger book than a lone recruiter would keep, and checks its reads
# and its largest imports.
cd "$(dirname "$0")" || exit
exec node support/large_book.mjs "$PROGRAM"
