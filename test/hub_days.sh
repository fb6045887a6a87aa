# Makes hub days, and runs them against the clock. A script reads this in with `.`, once it has set
# $test_folder. It only defines functions.

# Writes a day. hub_day.awk lists the settings, such as planes=60.
hub_day() { awk -f "$test_folder/hub_day.awk" "$@" /dev/null; }

# Runs NAME.json, leaves its report in NAME.out, and prints the processor time that it took, in
# hundredths of a second.
timed_run() {
  ("$PROGRAM" "$1.json" > "$1.out" && times > "$1.time") || return
  awk -F '[ms ]+' 'NR == 2 { printf "%d\n", ($1 * 60 + $2 + $3 * 60 + $4) * 100 }' "$1.time"
}

# Prints the score of the first of NAME.out's three plans.
first_score() { sed -n 's/^Plan 1 of 3, score //p' "$1.out" | tr -d ,; }

# Prints the seconds of processor time that a bad day may take. That's 30 where an ordinary day of
# 200 aircraft takes 3, and more on a machine that's slower than that, so this runs such a day.
bad_day_seconds() {
  hub_day planes=200 grounded=P0@17:00 > ordinary.json
  hundredths=$(timed_run ordinary) || return
  echo $((hundredths < 300 ? 30 : hundredths / 10))
}

# Runs NAME.json for at most SECONDS of processor time, so that a busy machine doesn't fail it.
# Leaves its report in NAME.out and its exit code in $code.
expect_answer() {
  code=0
  (ulimit -t "$2"; exec "$PROGRAM" "$1.json") > "$1.out" || code=$?
  case $code in
    0 | 1 | 4) ;;
    *) echo "$1: expected an answer within $2 s, but got exit code $code"; exit 1 ;;
  esac
}
