# Notes

## Open questions
SPEC.md is a short brief, so these were decided without the owner.
- **How far does "minor roads first" reach?** Here it's area by area. When an area's shortage cuts a
  hill or a main road, every minor road above that area gets sand. Minor roads elsewhere keep their
  salt, since sanding them would free nothing for the road that was cut.
- **Should salt be kept for a main road that another area has stopped?** Here it is, since that road
  is the likeliest to be overridden. If it isn't, its salt is freed storm by storm, so an area that
  cut a hill early in the winter may have some for minor roads later, or end it with most of its
  allowance unused. The alternative is to count only what that road can use. A little is also
  freed by rounding a cut rate down to 0.1 g/m². While the map, the allowance and the forecast
  stand and runs go as planned, minor roads get nothing else after a cut.
- **How does the service know that a storm has passed?** Here it counts each route's runs since the
  forecast. That keeps too much, and can cut a hill needlessly, if a route is added or given a new id,
  a canceled run is driven anyway, or a hill that's on no route is salted by overrides. It keeps too
  little if a run is made twice in a storm. A new forecast puts both right. The alternative is for the
  supervisor to name each run's storm.
- **Should a run belong to one truck?** Here any truck may report any run, for any amount. One wrong
  report can free what a run held, or put an area's hills on sand, until a supervisor corrects it.
- **How long are past winters kept?** Here it's for good, in memory, so `STET_MEMORY` has to grow with
  them. The alternatives are to remove old runs, or to keep them on disk.
- **Who can remove an admin?** Here nobody can. New settings add another, and the old one still works.
- **Can instructions be taken back?** Here they stand once they're given, since the truck may be
  out. If the forecast worsens, the supervisor cancels a run and plans it again.
- **How little salt is still worth spreading?** Here it's half of the normal rate on a minor road,
  and a quarter on a hill or a main road. Below that, the instruction is sand.
- **Is a brine's rate by mass or by volume?** Here both rate and strength are by mass. A spreader
  that counts milliliters has to convert them.
- **Can groundwater areas overlap?** Here they can't: a meter of road is above one area or none.

## What must always hold
1. A run's salt is divided among areas without gaining or losing a gram, and each area pays only for
   what was spread above it.
2. An area's total is the sum of its runs. No run is counted twice or forgotten.
3. Following the planned instructions never takes an area past the allowance that they were planned
   under, even with several trucks out.
4. Minor roads switch to sand before hills and main roads lose any salt, and never get the salt that
   those need for the expected storms.
5. A safety override is always accepted, and stays in the area's total with the supervisor's reason.
6. Only engineers change the map and the allowances, and only supervisors plan and override.

## Other rules
**Winters and allowances**
- A winter runs from 1 July to 30 June, Finnish time. A run belongs to the winter in which it was planned.
- An allowance applies from the current winter on, and unused salt doesn't carry over. Areas can't be
  removed.
- An area has no total for a winter before it was protected, unless a late override takes one of that
  winter's runs across it. Its allowance there is 0.

**The forecast**
- A run can't be planned until its winter has a forecast.
- Each run uses up one of its route's storms, unless it's canceled. A new forecast starts the count again.
- A route whose storms are used up can still be run, on what the other routes don't need. If that's
  too little, its hills share the area's shortage.
- A hill or a main road that's on no route still has salt kept for one drive in each storm.
- Minor roads never get the last storm's worth of the hills' and main roads' salt, even at a forecast of 0.
- Hills and main roads rank equally. A section has one rate along its whole length.

**Runs and reports**
- A run keeps the map as it was when it was planned, and holds its salt until it's reported or canceled.
- A report is charged even if it's over the allowance or its run was canceled. A reported run can't
  be canceled.
- A report with a pass beyond the run's end is refused whole. Passes may overlap, and then add up.
- Any truck may send a run's first report, and repeating it changes nothing. Only a supervisor can
  replace it, and the earlier ones are kept.

**Overrides**
- An override needs a reason, and covers every drive along its section in that run. It may lower a
  rate too. It's accepted whatever is left, and fails only if it can't be saved.
- A reason has up to 10,000 characters. A run's instructions cut it to 500 bytes, and the lists of
  overrides have all of it. A run and the reasons in force on it have to fit in 64 MiB.
- One for a section that isn't on the run adds that section at the run's end.
- One on a canceled run opens it again for that section alone. One on a reported run is recorded, and
  the report still decides the charge.
- Canceling a run ends its overrides, and a later override replaces an earlier one. All stay listed.

**Accounts and sizes**
- The admin comes from the settings, and only manages accounts. A login lasts 30 days.
- As memory fills, new runs and saves of sections and routes get 507 first, 20 MiB short of 70% of the
  limit. Reports follow 12 MiB later. Overrides go on until they've used up the rest, which at 128 MB
  takes about 200 of the very largest.
- The map holds 500 areas, 20,000 sections of 20 stretches, and 200 routes of 500 legs. A section can't
  be removed while a route uses it. A report has up to 5,000 passes, and a request up to 1 MiB.
- A width is up to 30 m, in centimeters. A rate is up to 1,000 g/m², and it and a strength have one
  decimal place. Distances are whole meters, up to 100 km for a stretch and 2,000 km in a report.
