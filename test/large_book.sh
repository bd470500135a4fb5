#!/bin/sh
# Fills the built server with a larger book than a lone recruiter would keep, and checks its reads,
# its largest imports, a download of 20,000 people, and a ranking among the longest notes.
cd "$(dirname "$0")" || exit
exec node support/large_book.mjs "$PROGRAM"
