#!/bin/bash
# Runs the built controller with the largest chassis and many terminals, and kills it mid-precharge.
# It also fills a controller with terminals, and starts one on a port that's in use. Last, all the
# bays take turns in one slot, and then LIMIT starts a whole line at once.
# The test runner sets PROGRAM and PORT.
set -e
trap 'kill "$pid" 2> /dev/null || true' EXIT

export TECHNICIAN_TOKENS=ann:technician-token-0123456789
export FIRMWARE_TOKENS=chassis:firmware-token-0123456789
bays=256

die() { echo "run.sh: $1"; tail -n 5 log; exit 1; }

# The precharge is long, so that a busy machine doesn't make it overdue.
options=(--listen "127.0.0.1:$PORT" --data data --window-low-mv 11400 --window-high-mv 12600 --precharge-time 60s)

# $1 limits its file descriptors, if it's given.
start_server() {
  (
    if [ -n "$1" ]; then ulimit -n "$1"; fi
    exec "$PROGRAM" "${options[@]}" --bays $bays > /dev/null 2>> log
  ) &
  pid=$!
  for _ in $(seq 100); do
    (exec 3<> "/dev/tcp/127.0.0.1/$PORT") 2> /dev/null && return
    sleep 0.1
  done
  die "the controller didn't start"
}

# Reads a line from descriptor $1, which has to be $2.
expect_line() {
  read -r -t 20 line <&"$1" || line='nothing'
  [ "$line" = "$2" ] || die "expected '$2', and got '$line'"
}

# Opens a connection, puts its descriptor in the variable $1, and signs in with the line $2.
connect() {
  exec {fd}<> "/dev/tcp/127.0.0.1/$PORT"
  printf -v "$1" %s "$fd"
  echo "$2" >&"$fd"
  expect_line "$fd" OK
}

connect_terminal() { connect "$1" "TECHNICIAN ${TECHNICIAN_TOKENS#*:}"; }
connect_firmware() { connect firmware "FIRMWARE ${FIRMWARE_TOKENS#*:}"; }

# Sends the firmware's report $1 for every bay, with the bay's number in place of %g.
report() { seq -f "$1" $bays >&"$firmware"; }

# Waits until every bay has got the order $1, and allows no refusal and no other order.
expect_orders() {
  local count=0
  while [ $count -lt $bays ]; do
    read -r -t 20 word _ rest <&"$firmware" || die "only $count bays got '$1'"
    case "$word $rest" in
      "ORDER $1") count=$((count + 1)) ;;
      OK*) ;;
      *) die "expected the order '$1', and got '$word $rest'" ;;
    esac
  done
}

# Every bay has to be listed as $1.
expect_listing() {
  connect_terminal terminal
  echo LIST >&"$terminal"
  expect_line "$terminal" "OK $bays"
  for bay in $(seq $bays); do expect_line "$terminal" "$bay $1"; done
}

# Adds terminals to $terminals until one is told that there's no room, and is closed.
fill_with_terminals() {
  while true; do
    exec {fd}<> "/dev/tcp/127.0.0.1/$PORT"
    echo "TECHNICIAN ${TECHNICIAN_TOKENS#*:}" >&"$fd"
    read -r -t 20 line <&"$fd" || line='nothing'
    [ "$line" = OK ] || break
    terminals+=("$fd")
  done
  [ "$line" = 'BYE full' ] || die "a full controller answered '$line'"
  timeout 20 cat <&"$fd" > /dev/null || die "a terminal that got 'BYE full' wasn't closed"
}

# Waits until the log says that the link's end has been saved, by the order $1 for the last bay.
close_firmware() {
  exec {firmware}>&-
  for _ in $(seq 200); do
    grep -q "moved bay=$bays .* order=$1 .*link_lost" log && return
    sleep 0.1
  done
  die "the link's end wasn't logged"
}

# With few file descriptors there's room for few terminals, and always for the firmware.
start_server 128
(
  for order in 1 2; do
    fill_with_terminals
    connect_firmware
    expect_orders "$order discharge 2000"
    close_firmware $((order + 1))
  done

  for terminal in "${terminals[@]}"; do
    echo LIST >&"$terminal"
    expect_line "$terminal" "OK $bays"
  done

  exec {terminal}>&-
  sleep 1
  connect_terminal terminal
)

status=0
timeout 20 "$PROGRAM" "${options[@]}" --bays $bays --data other-data 2>> log || status=$?
[ $status = 1 ] || die "a start on a port that's in use ended with $status"

kill "$pid"
wait "$pid"
rm -r data
start_server 1024

# Each bay has its own technician.
for bay in $(seq $bays); do connect_terminal "terminals[$bay]"; done

connect_firmware
expect_orders '1 discharge 2000'
report 'TIMER %g 1 0'
expect_orders '2 released'
for bay in $(seq $bays); do echo "SEAT $bay" >&"${terminals[$bay]}"; done
expect_orders '3 shield_detect'
report 'SHIELD %g closed'
expect_orders '4 discharge 2000'
report 'TIMER %g 4 0'
expect_orders '5 precharge 60000'

kill -9 "$pid"
wait "$pid" 2> /dev/null || true

status=0
timeout 20 "$PROGRAM" "${options[@]}" --bays 8 2>> log || status=$?
[ $status = 2 ] || die "a start that would forget bays in use ended with $status"

start_server
expect_listing 'discharge waiting=firmware goal=hold:precharge_interrupted rail=unknown'
connect_firmware
expect_orders '6 discharge 2000'
seq -f 'SEAT %g' $bays >&"$terminal"
expect_orders '7 discharge 2000'
report 'SHIELD %g closed'
report 'TIMER %g 7 0'
expect_orders '8 precharge 60000'
report 'TIMER %g 8 12000'
expect_orders '9 power_enable'
expect_listing 'power_enable waiting=nothing goal=power rail=unknown'

kill "$pid"
wait "$pid" || die "the controller didn't stop cleanly"
[ "$(grep -c 'from="precharge" to="discharge".*event="restart"' log)" = $bays ] \
  || die "the log doesn't show every bay's discharge at the restart"

# With one slot, the bays become ready from the last to the first, and bay 1 is then put first.
rm -r data
options+=(--max-precharging 1)
start_server
connect_terminal terminal
connect_firmware
expect_orders '1 discharge 2000'
report 'TIMER %g 1 0'
expect_orders '2 released'
seq -f 'SEAT %g' $bays >&"$terminal"
expect_orders '3 shield_detect'
report 'SHIELD %g closed'
expect_orders '4 discharge 2000'

echo "TIMER $bays 4 0" >&"$firmware"
expect_line "$firmware" "OK $bays precharge waiting=precharge_timer goal=power rail=unknown"
expect_line "$firmware" "ORDER $bays 5 precharge 60000"
seq -f 'TIMER %g 4 0' $((bays - 1)) -1 1 >&"$firmware"
for bay in $(seq $((bays - 1)) -1 1); do
  expect_line "$firmware" "OK $bay discharge waiting=turn:$((bays - bay)) goal=power rail=0"
done

connect_terminal terminal
echo 'NEXT 1' >&"$terminal"
expect_line "$terminal" 'OK 1 discharge waiting=turn:1 goal=power rail=0'

power_up() {
  echo "TIMER $1 5 12000" >&"$firmware"
  expect_line "$firmware" "OK $1 power_enable waiting=nothing goal=power rail=unknown"
  expect_line "$firmware" "ORDER $1 6 power_enable"
}

power_up $bays
for bay in 1 $(seq $((bays - 1)) -1 2); do
  expect_line "$firmware" "ORDER $bay 5 precharge 60000"
  power_up "$bay"
done

expect_listing 'power_enable waiting=nothing goal=power rail=unknown'

# After a lost link they line up behind bay 1, until a technician makes room for them all.
close_firmware 7
connect_terminal terminal
connect_firmware
expect_orders '7 discharge 2000'
report 'SHIELD %g closed'
for bay in $(seq $bays); do
  expect_line "$firmware" "OK $bay discharge waiting=discharge_timer goal=power rail=unknown"
done

echo 'TIMER 1 7 0' >&"$firmware"
expect_line "$firmware" 'OK 1 precharge waiting=precharge_timer goal=power rail=unknown'
expect_line "$firmware" 'ORDER 1 8 precharge 60000'
seq -f 'TIMER %g 7 0' $bays -1 2 >&"$firmware"
for bay in $(seq $bays -1 2); do
  expect_line "$firmware" "OK $bay discharge waiting=turn:$((bays - bay + 1)) goal=power rail=0"
done

echo "LIMIT $bays" >&"$terminal"
expect_line "$terminal" "OK limit=$bays"
for bay in $(seq $bays -1 2); do expect_line "$firmware" "ORDER $bay 8 precharge 60000"; done
echo "LIMIT $((bays - 1))" >&"$terminal"
expect_line "$terminal" 'ERR slots_in_use'

report 'TIMER %g 8 12000'
expect_orders '9 power_enable'
echo 'LIMIT 1' >&"$terminal"
expect_line "$terminal" 'OK limit=1'
expect_listing 'power_enable waiting=nothing goal=power rail=unknown'
kill "$pid"
wait "$pid" || die "the controller didn't stop cleanly"
