#!/bin/sh
# slow/run [SCRIPT...]: runs these scripts, or all of this folder's, on the program that `stet build`
# made. Each gets what `stet test --scripts` gives one in test/: an empty folder and database, PROGRAM
# and PORT. They run one at a time, since most of them time something.
set -eu
top=$(cd "$(dirname "$0")/.." && pwd)
[ $# -gt 0 ] || set -- $(grep -l '^#!' "$top"/slow/*.py)
export PROGRAM="${PROGRAM:-$top/tmp/main}" PORT="${PORT:-8080}"
unset DATABASE_URL DATA

folders=$(mktemp -d)
trap 'rm -rf "$folders"' EXIT
for script in "$@"; do
  echo "$script"
  script=$(readlink -f "$script")
  (cd "$(mktemp -d "$folders/XXXXXX")" && "$top/kit/bin/with-database" "$script")
done
echo "All passed."
