# The owner hangs, and the other server takes over.
servers north south
run 1m

at 30s for 1m stall north
