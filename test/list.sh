# A helper for the scripts beside it. It has no #! line, so it isn't run as a test.

# Usage: list PATTERN [SEPARATOR]
# Prints 50,000 items, with commas between them by default. In the pattern, each of up to four
# %012d is the item's position.
list() {
  awk -v pattern="$1" -v between="${2-,}" 'BEGIN {
    for (i = 0; i < 50000; i++) printf "%s" pattern, i ? between : "", i, i, i, i
  }'
}
