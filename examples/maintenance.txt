# South takes the room, so that north can be switched off. Afterwards north takes it back.
servers north south
run 10m

at 1m hand-over south
at 70s for 5m power-off north
at 8m hand-over north
