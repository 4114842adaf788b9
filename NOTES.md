# Notes

## Open questions
None.

## What must always hold
1. A run's salt is divided among areas without gaining or losing a gram, and each area pays only for
   what was spread above it.
2. An area's total is the sum of its runs. No run is counted twice or forgotten.
3. Following the planned instructions never takes an area past the allowance that they were planned
   under, even with several trucks out.
4. Minor roads switch to sand before hills and main roads lose any salt, and never get the salt that
   those need for the expected storms. This binds each plan as it's made.
5. A safety override is always accepted, and stays in the area's total with the supervisor's reason.
   That means that no allowance, forecast or state of a run refuses it. The limits on memory and disk
   still apply.
6. Only engineers change the map and the allowances, and only supervisors plan and override.
7. Once the settings have added an admin, no earlier admin can do anything.
8. A hill or a main road isn't cut for salt that another area stops a road from using. It never gets a
   lower rate than it would if each area cut all of its hills and main roads in the same proportion.

## Other rules
**Winters and allowances**
- A winter runs from 1 July to 30 June, Finnish time. A run belongs to the winter in which it was planned.
- An allowance applies from the current winter on, and unused salt doesn't carry over. Areas can't be
  removed.
- An area has no total for a winter before it was protected, unless a late override takes one of that
  winter's runs across it. Its allowance there is 0.
- Areas can't overlap: a meter of road is above one area or none.
- Past winters are kept for good, in memory, so `STET_MEMORY` has to grow with them.

**The forecast**
- A run can't be planned until its winter has a forecast.
- Each run uses up one of its route's storms, unless it's canceled. A new forecast starts the count again.
- That count keeps too much salt back if a route is added or given a new id, a canceled run is driven
  anyway, or a hill that's on no route is salted by overrides. It keeps too little if a run is made twice
  in a storm. The supervisor puts both right with a new forecast.
- A route whose storms are used up can still be run, on what the other routes don't need. If that's
  too little, its hills share the area's shortage.
- A hill or a main road that's on no route still has salt kept for one drive in each storm.
- Minor roads never get the last storm's worth of the hills' and main roads' salt, even at a forecast of 0.

**Rates**
- Hills and main roads rank equally. A section has one rate along its whole length.
- "Minor roads first" goes area by area. Where an area cuts a hill or a main road, that run's minor roads
  above it get sand. Minor roads elsewhere keep their salt.
- A minor road gets sand below half of its normal rate, and a hill or a main road below a quarter.
- A need is rounded up to a gram for each stretch of each drive.
- Minor roads get none of the hills' and main roads' salt at their normal rates, even that of a road which
  another area has stopped, since it may be overridden. That salt is freed storm by storm, as is what
  rounding takes off a cut rate, so minor roads may get it later in the winter.

**Runs and reports**
- A run keeps the map as it was when it was planned, and holds its salt until it's reported or canceled.
- Instructions stand once they're given. If salt runs short later, an earlier run keeps its minor roads'
  salt, unless the supervisor cancels or overrides it.
- A brine's rate and strength are both by mass. A spreader that counts milliliters has to convert them.
- A report is charged even if it's over the allowance or its run was canceled. A reported run can't
  be canceled.
- A report with a pass beyond the run's end is refused whole. Passes may overlap, and then add up.
- Any truck may send any run's first report, for any amount, and repeating it changes nothing. Only a
  supervisor can replace it, and the earlier ones are kept.

**Overrides**
- An override needs a reason, and covers every drive along its section in that run. It may lower a
  rate too. It's accepted whatever is left, and fails only if it can't be saved.
- A reason has up to 10,000 characters. A run's instructions cut it to 500 bytes, and the lists of
  overrides have all of it. A run and the reasons in force on it have to fit in 64 MiB.
- One for a section that isn't on the run adds that section at the run's end.
- One on a canceled run opens it again for that section alone. One on a reported run is recorded, and
  the report still decides the charge.
- Canceling a run ends its overrides, and a later override replaces an earlier one. All stay listed.

**Accounts and sizes**
- The admin comes from the settings, and only manages accounts. A login lasts 30 days.
- As memory fills, new runs and saves of sections and routes get 507 first, 20 MiB short of 70% of the
  limit. Reports follow 12 MiB later. Overrides go on until they've used up the rest, which at 128 MB
  takes about 200 of the very largest.
- The map holds 500 areas, 20,000 sections of 20 stretches, and 200 routes of 500 legs. A section can't
  be removed while a route uses it. A report has up to 5,000 passes, and a request up to 1 MiB.
- A width is up to 30 m, in centimeters. A rate is up to 1,000 g/m², and it and a strength have one
  decimal place. Distances are whole meters, up to 100 km for a stretch and 2,000 km in a report.
