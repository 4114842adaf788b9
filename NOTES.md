# Notes

## What must always hold
1. A run's salt is divided among areas without gaining or losing a gram, and each area pays only for
   what was spread above it.
2. An area's total is the sum of its runs. No run is counted twice or forgotten.
3. Following the planned instructions never takes an area past the allowance that they were planned
   under, in any kind of weather, with dry salt or brine, even with several trucks out.
4. Minor roads switch to sand, or are skipped, before hills and main roads lose any salt. In every kind of
   weather, they get none of what's kept back for those. This binds each plan as it's made.
5. A safety override is always accepted, and stays in the area's total with the supervisor's reason.
   That means that no allowance, forecast or state of a run refuses it, even on a skipped road. The limits
   on memory and disk still apply.
6. Only engineers change the map and the allowances, and only supervisors plan and override.
7. Once the settings have added an admin, no earlier admin can do anything.
8. A hill or a main road isn't cut for salt that another area stops a road from using. It never gets a
   lower rate than it would if each area cut all of its hills and main roads in the same proportion.
9. If an area has enough for its hills and main roads in all the forecast weather, and the winter goes as
   forecast and ordered, it never cuts them, in whatever order the kinds come.
10. Asking for brine rates changes nothing that's stored, so two trucks can read one run at different
    strengths.
11. Every road that's to be salted gets some brine, and a road that's to be sanded or skipped gets none.
12. A truck that gets 200 for a report is on record as the sender of the one that's charged.
13. Saving next winter's allowance changes no figure of this winter or an earlier one.
14. Repeating a report, cancellation, forecast or save of the map never uses the room that's kept for reports
    and overrides.

## Other rules
**Winters and allowances**
- A winter runs from 1 July to 30 June, Finnish time. A run belongs to the winter in which it was planned.
- An allowance applies until a later winter has its own, and unused salt doesn't carry over. Next winter's can
  be replaced, but not withdrawn. Areas can't be removed.
- A save of an area refuses an empty `?winter=`, though a read takes that for this winter.
- An area has no total for a winter before it was protected, unless a late override takes one of that
  winter's runs across it. Its allowance there is 0.
- Areas can't overlap: a meter of road is above one area or none.
- Past winters are kept for good, in memory, so `STET_MEMORY` has to grow with them.

**The forecast**
- A run can't be planned until its winter has a forecast.
- A forecast has the kind `storm`, and up to 8 others. Each forecast replaces the whole list.
- Each run uses up one of its own route's and kind's, unless it's canceled. A new forecast starts every
  count again, from the runs in its `includes_runs`. A kind goes by its id, even if its percentage has changed.
- That count keeps too much salt back if a route is added or given a new id, a canceled run is driven
  anyway, a hill that's on no route is salted by overrides, or a forecast counts a storm that's under way but
  doesn't list its runs. It keeps too little if a run is made twice in a storm, or is listed though its storm
  isn't counted. The supervisor puts both right with a new forecast.
- A kind that a route has used up can still be run, on what the other runs don't need. That run counts
  once, and uses up no other kind. If there's too little, its hills share the area's shortage.
- What's kept from that run's minor roads counts at least one run of its kind on every route, even one that
  has already been out that night. A route that still has one left keeps back only what's forecast.
- A hill or a main road that's on no route still has salt kept for `count` drives of each kind, and for no
  more when a route runs a kind that it has used up.
- Minor roads never get the last storm's worth of the hills' and main roads' salt, at their normal rates,
  even at a forecast of 0.

**Rates**
- A section's *full rate* for a kind is that kind's percentage of its normal rate, rounded up to 0.1 g/m²,
  and at most 1,000. A rate below it is `reduce`.
- In a `priority` run, a minor road with no override in force is `skip`, even once the run is canceled. It
  keeps its distances, and salt that's reported on it is charged. An override at 0 makes it `sand`.
- Hills and main roads rank equally. A section has one rate along its whole length.
- "Minor roads first" goes area by area. Where an area cuts a hill or a main road, that run's minor roads
  above it get sand, unless they're skipped. Minor roads elsewhere keep their salt.
- A minor road gets sand below half of its full rate, and a hill or a main road below a quarter.
- A need is rounded up to a gram for each stretch of each drive.
- Minor roads get none of the hills' and main roads' salt at their full rates, even that of a road which
  another area has stopped, since it may be overridden. That salt is freed run by run, as is what
  rounding takes off a cut rate, so minor roads may get it later in the winter.

**Runs and reports**
- A run keeps the map, and its kind's percentage and roads, as they were when it was planned. It holds its
  salt until it's reported or canceled.
- Runs that were saved before there were kinds are storms, and those forecasts have no other kinds.
- Instructions stand once they're given. If salt runs short later, an earlier run keeps its minor roads'
  salt, unless the supervisor cancels or overrides it.
- A brine's rate and strength are both by mass. A spreader that counts milliliters has to convert them.
- A report is charged even if it's over the allowance or its run was canceled. A reported run can't
  be canceled.
- A report with a pass beyond the run's end is refused whole. Passes may overlap, and then add up.
- Any truck may send any run's first report, for any amount. Only a supervisor can replace it, and the earlier
  ones are kept. A supervisor who sends the latest passes again changes nothing, not even their sender.

**Brine rates**
- A brine rate carries the rate that its instruction shows now, whatever the run's status. It may be over
  1,000 g/m², though a pass in a report can't be.
- It's given to the nearest 0.1 g/m², with a half rounded up. But it's rounded down if its section crosses
  an area and has no override in force. So an override's brine may spread a little more than is held.
- An empty `strength_percent` is refused, and a bad one gets 400 even for an unknown run. A trailing zero
  counts as a decimal place, so `23.50` is refused.

**Overrides**
- An override needs a reason, and covers every drive along its section in that run. It may lower a
  rate too. It's accepted whatever is left, and fails only if it can't be saved.
- One that gives no rate gets the section's full rate for the run's kind.
- A reason has up to 10,000 characters. A run's instructions cut it to 500 bytes, and the lists of
  overrides have all of it. A run and the reasons in force on it have to fit in 64 MiB.
- One for a section that isn't on the run adds that section at the run's end.
- One on a canceled run opens it again for that section alone. One on a reported run is recorded, and
  the report still decides the charge.
- Canceling a run ends its overrides, and a later override replaces an earlier one. All stay listed.

**Accounts and sizes**
- The admin comes from the settings, and only manages accounts. A login lasts 30 days.
- As memory fills, new runs, forecasts and saves of areas, sections and routes get 507 first, 20 MiB short of
  70% of the limit, even a save that would change nothing. New reports follow 12 MiB later. Overrides go on
  until they've used up the rest, and then get 503 or 507.
- With 128 MB full of runs of 200 legs, about 85 overrides with reasons of 40,000 bytes fit on different sections
  of one run. The fewest that were measured is 33, on the largest run, with reports stopped too.
- A cancellation doesn't stop when new runs do, and each run's first one stores its key in the room that's kept
  for reports and overrides. With 128 MB full of open runs of 10 legs, about 13,000 in a day use all of that room.
  Canceling without keys stores none.
- The map holds 500 areas, 20,000 sections of 20 stretches, and 200 routes of 500 legs. A section can't
  be removed while a route uses it. A report has up to 5,000 passes, and a request up to 1 MiB.
- A width is up to 30 m, in centimeters. A rate is up to 1,000 g/m², and it and a strength have one
  decimal place. Distances are whole meters, up to 100 km for a stretch and 2,000 km in a report.
