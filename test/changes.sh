#!/bin/sh
# Runs the built program, $PROGRAM, while real files change under it.
set -eu

# In the second quarter, this simulator runs $ACT on the load file, $FILE.
cat > simulator <<'END'
#!/bin/sh
case "$3" in --span=2026-04*) sleep 0.05; eval "$ACT" ;; esac
echo "{\"unit\":\"${2#*=}\",\"span\":\"${3#*=}\",\"oil_c\":50,\"winding_c\":60,\"loss_minutes\":60}"
END
chmod +x simulator
export FILE=grid/load/T1.csv

cat > kept <<'END'
unit  hours lost  % of life
T1         4.000     0.0022

No piece was split or failed.
exit code 0
END

cat > changed <<'END'
unit  hours lost  % of life
T1    incomplete

unit  piece                                      what happened
T1    2026-04-01T00:00:00Z/2026-07-01T00:00:00Z  failed: load/T1.csv changed during the batch
exit code 1
END

# usage: check EXPECTED ACT [SETUP]. The files `old` and `new` have the same size and time.
check() {
  rm -rf grid
  mkdir -p grid/load
  echo id,station,cooling,rated_mva,oil_rise_c,winding_rise_c,loss_ratio,oil_minutes,winding_minutes > grid/fleet.csv
  echo T1,north,onan,50,55,25,4,180,5 >> grid/fleet.csv
  echo 50 > grid/load/old
  echo 60 > grid/load/new
  touch -r grid/load/old grid/load/new
  cp -p grid/load/old grid/load/T1.csv
  eval "${3:-}"

  code=0
  ACT=$2 "$PROGRAM" run grid --year 2026 --simulator ./simulator > report || code=$?
  echo "exit code $code" >> report
  diff "$1" report || { echo "that was with: $2"; exit 1; }
}

check changed 'echo 60 > $FILE'
check changed 'echo 60 >> $FILE'
check changed 'mv grid/load/new $FILE'
check changed 'rm $FILE'
check changed 'echo 50 > $FILE' 'rm $FILE'
check changed 'cp -p grid/load/new $FILE'
check changed 'cp -p grid/load/new $FILE; chmod 400 $FILE'
check changed 'cp -p grid/load/new $FILE; cp -p grid/load/old $FILE'
check changed 'mv $FILE away; cp grid/load/new $FILE; mv away $FILE'
check changed 'echo 60 > grid/load/old' 'ln -sf old $FILE'
check changed 'ln -sf new $FILE; ln -sf old $FILE' 'ln -sf old $FILE'
check changed 'ln -sf ../../changed $FILE' 'ln -sf ../../kept $FILE'

check kept 'cat $FILE > copy'
check kept 'chmod 400 $FILE'
check kept 'ln $FILE grid/backup'
check kept 'echo 70 > grid/load/T2.csv'
check kept : 'rm $FILE'
check kept : 'rm $FILE; mkfifo $FILE'
check kept : 'ln -sf ../../kept $FILE'

# The same file, in a folder of its own.
FILE=grid/load/T1/02.csv
monthly='mkdir grid/load/T1; mv grid/load/T1.csv $FILE'
linked='mkdir grid/load/a; mv grid/load/T1.csv grid/load/a/02.csv; ln -s a grid/load/T1'
sed 's|T1.csv|T1/02.csv|' changed > file_changed
sed 's|T1.csv|T1|' changed > folder_changed

check file_changed 'cp -p grid/load/new $FILE' "$monthly"
check file_changed 'mv $FILE grid/load/T1/03.csv' "$monthly"
check file_changed 'mv $FILE away; mv away $FILE' "$monthly"
check file_changed 'rm $FILE; mkdir $FILE' "$monthly"
check file_changed 'mv grid/load/T1 grid/was; cp -a grid/was grid/load/T1' "$monthly"
check file_changed 'echo 60 > grid/load/old' "$monthly; ln -sf ../old $FILE"
check file_changed 'echo 60 > $FILE' "$linked"
check changed 'cp grid/load/old grid/load/T1.csv' "$monthly"
check folder_changed 'rm -r grid/load/T1' "$monthly"
check folder_changed 'mkdir grid/load/T1' 'rm grid/load/T1.csv'
check folder_changed 'ln -sfn b grid/load/T1; ln -sfn a grid/load/T1' "$linked"

check kept 'touch grid/load/T1/.lock; rm grid/load/T1/.lock' "$monthly"
check kept 'mkdir grid/load/T1/03.csv; mkfifo grid/load/T1/04.csv' "$monthly"
check kept 'chmod 700 grid/load/T1' "$monthly"
check kept 'touch grid/load/T1/notes.txt' "$linked"
check kept 'mkdir grid/load/T1; echo 60 > $FILE'
check kept : 'rm grid/load/T1.csv; ln -s ../.. grid/load/T1'
