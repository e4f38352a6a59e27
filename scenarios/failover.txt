# One table's dinner outlives two leaders, on servers whose clocks are hours apart.
servers 3
delay 2ms 20ms
loss 1%

step steak sear 4m
step steak rest 3m after sear
step fries fry 2m

at 0s skew s1 +3h
at 0s skew s2 -40m
at 0s drift s3 +0.5%

at 5s order 7 steak fries
at 2m crash leader for 1m
at 4m30s pause 7 steak
at 5m15s resume 7 steak
at 7m isolate leader for 20s
