#!/usr/bin/env bash
# Takes a run on the built server to 10^18 ns, an hour at a time, with an event in its last window.
# Each of the 277,778 reports waits for the disk, so this takes minutes.
#
#     stet build && slow/longest_run.sh
set -eu

port=${PORT:-19000}
end=1000000000000000000
hour=3600000000000
data=$(mktemp -d)

exec 4< <(TOKENS=operator:the-token-of-operator,a:the-token-of-board-a \
  exec timeout 20m "${PROGRAM:-tmp/main}" --listen "127.0.0.1:$port" --data "$data")
server=$!
trap 'kill $server; wait $server; rm -r "$data"' EXIT
read -r -u 4  # It's listening.

# Sends its input on a new connection, and prints that many lines of replies.
ask() {
  exec 3<>"/dev/tcp/127.0.0.1/$port"
  head -n "$1" <&3 &
  cat >&3
  wait $!
}

ask 2 <<END | diff - <(printf 'OK operator\nOK 1\n')
AUTH the-token-of-operator
START window=10 threshold=2 before=0 after=0 a:detector:2
END

ask $((end / hour + 4)) <<END | diff - <(printf 'OK %s\n' a $(seq 0 $hour $end) $end; echo OK)
AUTH the-token-of-board-a
STREAM 1
$(printf 'UPTO %s\n' $(seq $hour $hour $end))
PULSE $((end - 10)) 0 5
PULSE $((end - 1)) 1 5
UPTO $end
LEAVE
END

diff <(printf 'STATUS\nEVENTS 1\n' | ask 7) - <<END
OK 4
RUN 1 ended window=10 threshold=2 before=0 after=0
TIME length=$end live=$((end - 9)) dead=9 veto=0 blind=9 holdoff=0
CANDIDATES accepted=1 rejected=0
BOARD a:detector:2 left reported=$end
OK 1
EVENT 1 $((end - 10)) a:0:$((end - 10)):5 a:1:$((end - 1)):5
END
