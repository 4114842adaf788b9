# Notes

## What must always hold
1. A run's salt is divided among areas without gaining or losing a gram, and each area pays only for
   what was spread above it.
2. An area's total is the sum of its runs. No run is counted twice or forgotten.
3. Following the planned instructions never takes an area past the allowance that they were planned
   under, in any kind of weather, with dry salt or brine, even with several trucks out.
4. Minor roads switch to sand, or are skipped, before hills and main roads lose any salt. In every kind of
   weather, they get none of what's kept back for those. This binds each plan as it's made, and goes area by
   area, so minor roads elsewhere keep their salt.
5. A safety override is always accepted, and stays in the area's total with the supervisor's reason.
   That means that no allowance, forecast or state of a run refuses it, even on a skipped road. The limits
   on memory and disk still apply.
6. Only engineers change the map and the allowances, and only supervisors plan and override.
7. Once the settings have added an admin, no earlier admin can do anything.
8. A hill or a main road isn't cut for salt that another area stops a road from using. It never gets a
   lower rate than it would if each area cut all of its hills and main roads in the same proportion.
9. If an area has enough for its hills and main roads in all the forecast weather, and the winter goes as
   forecast and ordered, it never cuts them, in whatever order the kinds come.
10. Asking for brine rates changes nothing that's stored, so two trucks can read one run at different
    strengths.
11. Every road that's to be salted gets some brine, and a road that's to be sanded or skipped gets none.
12. A truck that gets 200 for a report is on record as the sender of the one that's charged.
13. Saving next winter's allowance changes no figure of this winter or an earlier one.
14. Repeating a report, cancellation, forecast or save of the map never uses the room that's kept for reports
    and overrides.

## Other rules
**Winters and allowances**
- A run belongs to the winter in which it was planned. So last winter's open run can still be driven, overridden
  and reported. It's charged to last winter, and this winter's total shows neither its salt nor its reasons.
- An allowance applies until a later winter has its own, and unused salt doesn't carry over. Next winter's can
  be replaced, but not withdrawn.
- A save of an area refuses an empty `?winter=`, though a read takes that for this winter.
- An area has no total for a winter before it was protected, unless a late override takes one of that
  winter's runs across it. Its allowance there is 0.

**The forecast and what's kept back**
- A run uses up its kind by id, even if that kind's percentage has changed.
- Counting runs keeps too much salt back if a route is added or given a new id, a canceled run is driven anyway,
  or a hill that's on no route is salted by overrides. A hill can then be cut though its salt remains. It keeps too
  little if a run is made twice in a storm, or is listed in a forecast that doesn't count its storm.
- A hill or a main road that's on no route has salt kept for `count` drives of each kind.
- The one storm's worth that's always kept back can be used by the hills of the run that's being planned. So a
  second run in the last storm may find none.
- A road that another area has stopped still has its full salt kept from minor roads, since it may be overridden.
  That salt is freed run by run, as is what rounding takes off a cut rate, so minor roads may get it later in
  the winter.
- A need is rounded up to a gram for each stretch of each drive.

**Runs and reports**
- Instructions stand once they're given. A run keeps the map, and its kind's percentage and roads, as they were
  when it was planned. So an open run ignores a corrected map or allowance: its salt and its overrides go to the
  areas of the old map, and its minor roads keep their salt even if later runs have too little for hills. The
  supervisor can cancel it and plan another.
- Hills and main roads rank equally, and a section has one rate along its whole length.
- In a `priority` run, a minor road with no override in force stays `skip` even once the run is canceled. It
  keeps its distances, and salt that's reported on it is charged. An override at 0 makes it `sand`.
- A report is charged even if it's over the allowance or its run was canceled. A reported run can't
  be canceled.
- A report with a pass beyond the run's end is refused whole. Passes may overlap, and then add up.
- Any truck may send any run's first report, for any amount. Even an empty one frees the run's salt, and
  shuts out the truck that made the run.
- A supervisor who sends the latest passes again doesn't become their sender.

**Brine**
- A brine's rate is by mass, so a spreader that counts milliliters has to convert it.
- A brine rate carries the rate that its instruction shows now, whatever the run's status. It may be over
  1,000 g/m², though a report with a pass at such a rate is refused whole.
- An empty `strength_percent` is refused, and a bad one gets 400 even for an unknown run. A trailing zero
  counts as a decimal place, so `23.50` is refused.

**Overrides**
- An override covers every drive along its section in that run. It may lower a rate too.
- One for a section that isn't on the run adds that section at the run's end.
- One on a canceled run opens it again for that section alone. The others read `sand` or `skip`, even a hill
  whose area has salt to spare, and the run still uses up none of the forecast.
- One on a reported run is recorded, but holds no salt. The area is charged for it only once a supervisor
  corrects the report.
- Canceling a run ends its overrides, and a later override replaces an earlier one. All stay listed.
- A reason has up to 10,000 characters. A run's instructions cut it to 500 bytes, and the lists of
  overrides have all of it.

**Accounts and sizes**
- An admin can only be added by the settings. A login lasts 30 days.
- The map holds 500 areas, 20,000 sections of 20 stretches, and 200 routes of 500 legs. A report has up to
  5,000 passes, and a request up to 1 MiB.
- A width is up to 30 m, in centimeters. A rate is up to 1,000 g/m², and it and a strength have one
  decimal place. Distances are whole meters, up to 100 km for a stretch and 2,000 km in a report.
- A run and the reasons in force on it have to fit in 64 MiB, or the override gets 413. That took about 1,670
  added sections with the longest reasons, and 11 GB of journal, since each override saves its whole run again.

**When memory is short**
- New runs, forecasts and saves of areas, sections and routes get 507 first, 20 MiB short of 70% of the limit,
  even a save that would change nothing. New reports follow 12 MiB later. Overrides go on until they've used up
  the rest, and then get 503 or 507. After that, even a short one may be refused for about 20 s.
- How many overrides fit depends on their run. With 128 MB full of runs of 200 legs, about 85 with reasons of
  40,000 bytes fit on different sections of one run, or about 45 once reports have stopped too. The fewest that
  were measured is 33, on the largest run with reports stopped.
- Once hundreds of such overrides have filled the memory, their area's total may get 503, even after a restart.
  It can still be read with `?limit=10`.
- Cancellations, removals and the routes for accounts don't stop when new runs do, and store their keys in the
  room that's kept for reports and overrides. With 128 MB full of open runs of 10 legs, canceling about 13,000 of
  them in a day, each with a key, uses all of that room. Canceling them without keys stores none.
