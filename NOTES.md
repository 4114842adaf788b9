# Notes

## Open questions
SPEC.md is a short brief, so these were decided without the owner.
- **How far does "minor roads first" reach?** Here it's area by area. When an area's shortage cuts a
  hill or a main road, every minor road above that area gets sand. Minor roads elsewhere keep their
  salt, since sanding them would free nothing for the road that was cut.
- **Can instructions be taken back?** Here they stand once they're given, since the truck may be
  out. If the forecast worsens, the supervisor cancels a run and plans it again.
- **How little salt is still worth spreading?** Here it's half of the normal rate on a minor road,
  and a quarter on a hill or a main road. Below that, the instruction is sand.
- **Is a brine's rate by mass or by volume?** Here both rate and strength are by mass. A spreader
  that counts milliliters has to convert them.
- **Can groundwater areas overlap?** Here they can't: a meter of road is above one area or none.

## What must always hold
1. A run's salt is divided among areas without gaining or losing a gram, and each area pays only for
   what was spread above it.
2. An area's total is the sum of its runs. No run is counted twice or forgotten.
3. Following the instructions never takes an area past its allowance, even with several trucks out.
4. Minor roads switch to sand before hills and main roads lose any salt, and never get the salt that
   those need for the expected storms.
5. A safety override is always accepted, and stays in the area's total with the supervisor's reason.
6. Only engineers change the map and the allowances, and only supervisors plan and override.
