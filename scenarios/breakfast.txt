step egg boil 4m
step toast grill 1m

at 0s skew s3 +3h
at 5s order 7 egg toast
at 2m crash leader
