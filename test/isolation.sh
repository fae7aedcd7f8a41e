#!/bin/sh
# Runs the built program, $PROGRAM, to see that one piece's trouble doesn't reach another.
set -eu

python3 "$(dirname "$0")/../sample/make_fleet.py" grid 12 60
"$PROGRAM" run grid --year 2026 > untroubled

# Prints a report's rows of losses, with single spaces.
losses() { sed -n '2,13p' "$1" | tr -s ' '; }

# Each piece leaves a process behind, in a session of its own, that ignores SIGTERM and holds its
# unit's lock. So the next piece fails unless that was killed, and so does one that starts early.
cat > untidy <<'END'
#!/bin/sh
exec 9> "lock$2"
flock --wait 2 9 || exit 9
trap '' TERM
setsid sleep 30 &
exec "$PROGRAM" "$@"
END
chmod +x untidy
"$PROGRAM" run grid --year 2026 --simulator ./untidy --jobs 12 > report
diff untroubled report

# With too few open files for --jobs, the report is still the same.
for limit in 20 32; do
  (ulimit -n $limit; exec "$PROGRAM" run grid --year 2026 --jobs 12) > report
  diff untroubled report
done

# A link that leads out of the fleet's folder fails its own unit, and no other.
mv grid/load/T5.csv outside.csv
ln -s ../../outside.csv grid/load/T5.csv
code=0
"$PROGRAM" run grid --year 2026 > report || code=$?
test "$code" = 1
losses untroubled | sed 's/^T5 .*/T5 incomplete/' > expected
losses report | diff expected -
grep -q '^T5 .* failed: exit code 2: fleet-aging: load/T5.csv' report
