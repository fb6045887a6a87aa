# Makes bad days out of large.sh's hub day, and runs them against the clock. A script reads this in
# with `.`, once it has set $test_folder.
eval "$(sed -n '/^make_day()/,/^}$/p' "$test_folder/large.sh")"

# Writes a day of so many aircraft. The rest of the arguments are the ones that are grounded, as P7
# for the whole day or as P7@17:00.
hub_day() (
  PLANES=$1
  shift
  entries=$(printf '{"aircraft": "%s"},' "$@" | sed 's/@/", "until": "/g; s/,$//')
  make_day '' | sed "2s/\[.*/[$entries/"
)

# These change the day that's piped to them.
closing_at() { sed "s/23:45/$1/"; }
booked_tonight() {
  booking="{\"aircraft\": \"$1\", \"airport\": \"$2\", \"from\": \"23:30\", \"to\": \"04:00+1\"}"
  sed "s/\"maintenance\": \[/&$booking,/"
}

# A bad day may take 30 seconds of processor time where an ordinary one of 200 aircraft takes 3, and
# longer on a machine that's slower than that.
hub_day 200 P0@17:00 > ordinary.json
("$PROGRAM" ordinary.json > ordinary.out; times > ordinary.time)
seconds=$(awk -F '[ms ]+' 'NR == 2 { s = ($1 * 60 + $2) * 10; printf "%d", s < 30 ? 30 : s }' ordinary.time)

# Runs NAME.json, and leaves its report in NAME.out and its exit code in $code.
expect_answer() {
  code=0
  (ulimit -t "$seconds"; exec "$PROGRAM" "$1.json") > "$1.out" || code=$?
  case $code in
    0 | 1 | 4) ;;
    *) echo "$1: expected an answer within $seconds s, but got exit code $code"; exit 1 ;;
  esac
}
