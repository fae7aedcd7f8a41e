#!/bin/sh
# Runs the built program, $PROGRAM, to see the reason for each way that a real simulator can fail.
set -eu

python3 "$(dirname "$0")/../sample/make_fleet.py" grid 5 1440

cat > simulator <<'END'
#!/bin/sh
unit=${2#--unit=} span=${3#--span=}
answer() { echo "{\"unit\":\"$unit\",\"span\":\"$span\",\"oil_c\":50,\"winding_c\":60,\"loss_minutes\":60}"; }
case "$unit $span" in
  "T1 2026-04"*) answer; kill -KILL $$ ;;
  "T2 2026-07"*) answer; echo starting >&2; echo no license >&2; echo >&2; exit 7 ;;
  "T3 2026-10"*) unit=T1 ;;
  "T4 2026-01"*) head -c 1100000 /dev/zero ;;
  "T5 "*) echo a warning >&2 ;;
esac
answer
END
chmod +x simulator

cat > expected <<'END'
unit  hours lost  % of life
T1    incomplete
T2    incomplete
T3    incomplete
T4    incomplete
T5         4.000     0.0022

unit  piece                                      what happened
T1    2026-04-01T00:00:00Z/2026-07-01T00:00:00Z  failed: killed by signal 9
T2    2026-07-01T00:00:00Z/2026-10-01T00:00:00Z  failed: exit code 7: no license
T3    2026-10-01T00:00:00Z/2027-01-01T00:00:00Z  failed: its answer is for another unit or span
T4    2026-01-01T00:00:00Z/2026-04-01T00:00:00Z  failed: it printed too much
END

code=0
"$PROGRAM" run grid --year 2026 --simulator ./simulator --jobs 2 > report || code=$?
diff expected report
test "$code" = 1
