#!/bin/sh
# Runs the built program, $PROGRAM, with real simulator processes that hang and crash.
set -eu

python3 "$(dirname "$0")/../sample/make_fleet.py" grid 3

# T1's third quarter hangs in a process that the simulator starts, and T2 dies in its last quarter,
# just after it has printed a good answer. The batch has to leave nothing running.
cat > simulator <<'END'
#!/bin/sh
case "$2 $3" in
  "--unit=T1 --span=2026-07-01T00:00:00Z/2026-10-01T00:00:00Z") sleep 100 & echo $! > hung; wait ;;
  "--unit=T2 --span=2026-10-01T00:00:00Z/"*) "$PROGRAM" "$@"; kill -KILL $$ ;;
esac
exec "$PROGRAM" "$@"
END
chmod +x simulator

# Waits up to 30 seconds for a condition.
eventually() {
  for _ in $(seq 300); do
    if "$@"; then return; fi
    sleep 0.1
  done
  echo "this never became true: $*"
  exit 1
}

hung_process_is_gone() { ! kill -0 "$(cat hung)" 2> /dev/null; }

"$PROGRAM" run grid --year 2026 > untroubled
sed -e 's/^T2 .*/T2    incomplete/' -e '/^No piece/d' untroubled > expected
cat >> expected <<'END'
unit  piece                                      what happened
T1    2026-07-01T00:00:00Z/2026-10-01T00:00:00Z  split: ran too long
T2    2026-10-01T00:00:00Z/2027-01-01T00:00:00Z  failed: killed by signal 9
END

code=0
"$PROGRAM" run grid --year 2026 --simulator ./simulator --time-limit 10s > report || code=$?
diff expected report
test "$code" = 1
hung_process_is_gone

# A batch that's stopped or killed prints no report, and takes its simulators with it.
for signal in TERM KILL; do
  rm hung
  "$PROGRAM" run grid --year 2026 --simulator ./simulator > report &
  batch=$!
  eventually test -s hung
  kill -$signal $batch
  if wait $batch; then echo "it exited with 0 after SIG$signal"; exit 1; fi
  eventually hung_process_is_gone
  test ! -s report
done
