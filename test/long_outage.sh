#!/bin/sh
# Has s3 return from a long outage, and then loses a second server while a steak is on.
set -eu

# The second fault's time is counted from the order.
steak_is_on_time() {
  seed=$1 delays=$2 fault=$3 hours=$4 second_fault=$5
  timeout 60 "$PROGRAM" - --seed "$seed" > timeline <<END
delay $delays
step steak sear 4m
at 1m $fault s3 for ${hours}h
at ${hours}h order 7 steak
at ${hours}h$second_fault
END
  grep -q 'serve steak' timeline
  awk -v run="$*" '/finish sear/ && ($3 + 0 > 10 || $3 + 0 < -1.1) { print run ": " $0; exit 1 }' timeline
}

for seed in 1 2 3; do
  steak_is_on_time "$seed" '2ms 10ms' crash 12 '1m5s crash leader'
  steak_is_on_time "$seed" '2ms 10ms' isolate 12 '1m5s crash leader'
  steak_is_on_time "$seed" '2ms 10ms' crash 12 '1m crash s1'
  steak_is_on_time "$seed" '2ms 10ms' crash 12 '1m crash s2'
  steak_is_on_time "$seed" '20ms 100ms' crash 12 '2m crash leader'
  steak_is_on_time "$seed" '20ms 100ms' isolate 12 '1m crash leader'
done

steak_is_on_time 1 '2ms 10ms' crash 96 '1m5s crash leader'
steak_is_on_time 2 '20ms 100ms' crash 239 '1m crash leader'
