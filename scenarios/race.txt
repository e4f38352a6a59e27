# The soup is canceled just as its timer runs out. Which comes first in the log depends on the seed.
servers 5
delay 5ms 90ms

step soup simmer 1m

at 5s order 2 soup
at 1m4.95s cancel 2 soup
