#!/usr/bin/env bash
# Measures what settling full quotas costs the built server, for README.md. Each shield fills its
# shares of three slots within 2 s, while the only detector board lags. This needs Linux's /proc.
# At one record a report it takes minutes, since each report waits for the disk.
#
#     stet build && slow/full_quotas.sh [RECORDS_PER_REPORT [SHIELDS [HOURS_INTO_THE_RUN]]]
set -eu

per_report=${1:-1} shields=${2:-31} hours=${3:-1}
port=${PORT:-19000}
hour=3600000000000
base=$((hours * hour))
end=$((base + 10000000000))
burst=$((2 * (250000 / (shields + 1))))
data=$(mktemp -d)

tokens=operator:the-token-of-operator
for board in a $(seq "$shields"); do tokens+=",$board:the-token-of-board-$board"; done
exec 4< <(TOKENS=$tokens \
  exec timeout 60m "${PROGRAM:-tmp/main}" --listen "127.0.0.1:$port" --data "$data/data")
timer=$!
trap 'kill $timer; wait $timer; rm -r "$data"' EXIT
read -r -u 4  # It's listening.

# Sends its input on a new connection, as a token's owner, and fails unless every reply is OK.
tell() {
  local input=$data/$1 replies
  { echo "AUTH the-token-of-$1"; cat; } >"$input"
  replies=$(grep -cvE '^(PULSE|BUSY)' "$input")
  exec 3<>"/dev/tcp/127.0.0.1/$port"
  cat "$input" >&3 &
  [ "$(head -n "$replies" <&3 | grep -c '^OK')" = "$replies" ]
}

# These boards all send the same lines, at once.
stream() {
  local lines=$1 senders=()
  for board in "${@:2}"; do
    tell "board-$board" <<<"STREAM 1"$'\n'"$lines" &
    senders+=($!)
  done
  for sender in "${senders[@]}"; do wait "$sender"; done
}

bursts() {
  for start in $((base + 500001000)) $((base + 1999000000)) $((base + 2000001000)); do
    for ((time = start; time < start + burst; time++)); do
      if ((time % 2)); then echo "BUSY $time $((time + 1))"; else echo "PULSE $time 255 1"; fi
      if (((time - start + 1) % per_report == 0)); then echo "UPTO $((time + 1))"; fi
    done
    echo "UPTO $time"
  done
}

tell operator <<END
START window=1000000000 threshold=2 before=0 after=0 a:detector:256 \
$(seq -s ' ' -f %g:shield:256 "$shields")
END
leave="UPTO $end"$'\nLEAVE'
stream "$(printf 'UPTO %s\n' $(seq $hour $hour $base) $((base + 500000000)))" a $(seq "$shields")
stream "$(bursts; echo "$leave")" $(seq "$shields")

# The operator's STATUS waits for other writes, so the slowest one shows how long they're held up.
exec 5<>"/dev/tcp/127.0.0.1/$port"
echo 'AUTH the-token-of-operator' >&5
read -r -u 5
stream "$leave" a &
longest=0 status=('')
until [[ ${status[0]} == 'RUN 1 ended '* ]]; do
  sleep 0.02
  began=$(date +%s%3N)
  echo STATUS >&5
  read -r -u 5 _ count
  mapfile -t -n "$count" -u 5 status
  waited=$(($(date +%s%3N) - began))
  if ((waited > longest)); then longest=$waited; fi
done

veto=$((2001000996 + 2 * burst)) blind=1000000001
diff <(echo "${status[1]}") - <<END
TIME length=$end live=$((end - veto - blind)) dead=$((veto + blind)) \
veto=$veto blind=$blind holdoff=0
END

read -r _ peak _ < <(grep VmHWM "/proc/$(pgrep -P $timer)/status")
echo "It took $((peak / 1024)) MB, and held the operator up for $longest ms."
