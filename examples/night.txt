# The owner hangs. Later a disk fails, and the new owner loses its link to a second one.
servers north south
run 3m

clock north -100ppm
clock south +100ppm

at 30s for 20s stall north
at 90s for 1m cut disk 3
at 100s for 30s cut south disk 1
