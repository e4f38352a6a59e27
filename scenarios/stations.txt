# Four tables share one fryer and a small grill, and the leader crashes while two are queued.
station fryer 1
station grill 2

step steak sear 4m on grill
step steak rest 3m after sear
step fries cut 1m
step fries fry 3m on fryer after cut
step squid fry 2m on fryer

at 5s order 1 steak fries
at 30s order 2 steak fries          # It's queued, so that its fries follow table 1's.
at 1m order 3 squid                 # It slips in before the fryer is wanted.
at 1m30s order 4 steak fries fries  # Its two fries have to wait for each other.
at 2m crash leader for 1m
