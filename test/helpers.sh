# What the scripts share. Each starts in an empty folder, with the built program's path in $PROGRAM.
# This file has no #! line, so it isn't run as a test.
set -eu

header=flow,methane,carbon_dioxide,nitrogen,oxygen

# A minute of this gas needs 264 g in the south skid, and 431 g in any other.
reading=600,96,2,1.5,0.5

period_seconds=60

# Writes plant.json, for skids with these names. Its capacity is more than any script delivers.
write_plant() {
  skids=
  for name in "$@"; do
    case $name in
      south) limits='"band": {"floor": 37, "ceiling": 37.6}, "max_draw_grams": 400' ;;
      *) limits='"band": {"floor": 37.5, "ceiling": 39}, "max_draw_grams": 900' ;;
    esac
    skids="${skids:+$skids, }{\"name\": \"$name\", $limits}"
  done
  cat > plant.json <<END
{"reserve_grams": 500, "period_seconds": $period_seconds, "capacity_grams": 1000000000,
 "skids": [$skids]}
END
}

# Prints a feed with $1 readings.
print_feed() {
  echo "$header"
  yes "$reading" 2> /dev/null | head -n "$1"
}

make_pipes() { rm -f "$@"; mkfifo "$@"; }

fail() {
  echo "$(basename "$PWD"): $1"
  for file in log err; do
    if [ -s "$file" ]; then echo "$file ends:"; tail -n 12 "$file"; fi
  done
  exit 1
}

# Starts the program in the background. Its log goes to $1, its errors go to the file err, and the
# rest are its arguments. It gets none of the script's ends of pipes, which would keep them open.
#
# $controller is timeout, which passes signals on, undoes the shell's ignoring of Ctrl-C after &, and
# ends as the program did. The program's own id goes in the file pid.
start() {
  output=$1
  shift
  rm -f pid
  : > log
  timeout --foreground -s KILL 60 sh -c 'echo $$ > pid; exec "$@"' sh "$PROGRAM" "$@" \
    > "$output" 2> err 3>&- 4>&- 5>&- &
  controller=$!
  code=
  trap 'kill -s KILL "$(cat pid)"' EXIT
}

pause() { kill -s STOP "$(cat pid)"; }
resume() { kill -s CONT "$(cat pid)"; }

# Waits for the program to end, unless it has been waited for already, and sets $code.
wait_for_exit() {
  if [ -n "$code" ]; then return; fi
  code=0
  wait "$controller" || code=$?
  trap - EXIT
}

expect_exit() {
  wait_for_exit
  [ "$code" = "$1" ] || fail "expected exit code $1, and not $code"
}

log_has() { grep -qF -- "$1" log; }

expect_log() { log_has "$1" || fail "expected '$1' in the log"; }

wait_for_log() {
  for _ in $(seq 400); do
    if log_has "$1"; then return; fi
    sleep 0.05
  done
  fail "expected '$1' in the log within 20 s"
}

# Runs a function with its arguments in the background, in a folder that's named after them.
cases=
run_case() {
  mkdir "$*"
  (cd "$*"; "$@") &
  cases="$cases $!"
}

# Fails if any case did, once all have ended.
wait_for_cases() {
  status=0
  for each in $cases; do wait "$each" || status=1; done
  return "$status"
}
