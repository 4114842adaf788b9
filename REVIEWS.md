# Reviews

## 2027-01-08, at cd052b8
One bug, in a forecast that's saved during a storm. No salt was lost or counted twice. This review looked
where the one below didn't, and uses its sections and its route `north`. That review's bug is still open.

### What was tried, on the built server
- A change of winter, with the server's clock shifted: midnight on 30 June, late reports and overrides, a newly
  protected area, expired logins, and a clock that jumps three years and comes back.
- A disk that refuses writes or syncs, by injected errors, while a truck repeats its report. Nothing unsaved
  was acknowledged, and writes resumed without a restart. No real disk was filled.
- Data from two earlier versions, which read the same. A version from before kinds refuses data with a frost.
- The 64 MiB limit on a run, which took 1,672 detours with the longest reasons. The next got 413, but a short
  override and the report were accepted. The journal had grown to 11 GB by then.
- Every list on the largest map with 200 runs, pages that are cut short by size, and 20 of the largest
  reports or plans at once.
- At 128 MB and full of runs: crowds of readers, stalled callers and wrong logins. Overrides and reports still
  went through. Once about 720 of the largest overrides had used up the rest, `GET /areas/harju` got 503, even
  after a restart, though it worked with `?limit=10`. The admin could still be replaced.
- Odd account names and passwords, 1,100 accounts, misspelled and repeated fields, and README.md's example.

### Bug: saving the forecast during a storm cuts hills that have enough salt
**Input.** `harju` allows 40,000 g. The routes `east` and `west` each drive a hill of their own, with 100 m
above `harju`, so a storm takes 20,000 g. Two storms come, and every run is reported as it was ordered.
1. Save the forecast `{"storms":2}`, and run `east`.
2. Save `{"storms":2}` again. That's what README.md asks for, since the count includes a storm that's under way.
3. Run `west`, and then both routes in the second storm.

**The right answer** is `salt` at 20 for all four runs, as it is without step 2. By rule 9 in NOTES.md, an area
with enough for its hills in all the forecast weather never cuts them. NOTES.md says that a new forecast starts
every count again, but doesn't list this among the ways to keep too much back, and its cure for those is a new
forecast.

**What happened.** The last three runs were `reduce` at 15, limited by `harju`, and the winter ended with
7,500 g unused. With ten such routes, 200,000 g and nine routes out before step 2, every later run got 11, and
49,500 g was left. Saving `{"storms":1}` in step 2, against README.md, gave the two routes their full rates.

### For the owner to decide
Each follows from a rule in NOTES.md. Each was seen, and could hurt a user.

1. **A second truck's salt can go uncounted, with a 200.** Two trucks' accounts each reported 30,000 g for one
   run, with the same passes, as they would if both followed its instructions. The second was taken for a
   repeat. `harju` was charged 30,000 g, and only the first truck is on record.
2. **Next winter's allowance, if it's entered before July, rewrites the winter that has just ended.** `harju` had
   used or held all of its 60,000 g. On 15 June, an engineer saved 40,000 g. Winter 2026 then read 20,000 g over,
   no route shows the old figure, and from 1 July it can't be put right.
3. **Last winter's open run can be driven outside this winter's allowance.** In December, a run from March was
   still listed as open, and said `salt`. Its override and its report of 30,000 g went to winter 2026. The
   current total showed neither the salt nor the reason.
4. **In heavy weather that has no count left, a minor road can take a hill's salt on the same night.** Allow
   110,000 g, with 0 storms and an `ice` of 300% whose count is 0. Plan the ice on `north`, and then on a route
   with another such hill. `lane` got its full 60, and the second hill was reduced to 40.

## 2027-01-08, at 8e483af
One bug, in how memory is kept for reports and overrides. No wrong rate or total was found.

Unless a case says otherwise, sections are 5 m wide with a normal rate of 20 g/m². The route `north` drives
`lane`, a minor road with 200 m above `harju`, and then `hill`, with 100 m above `harju`.

### What was tried, on the built server
- 12,000 random plans, overrides, cancellations, reports, map changes and kills, on 60 maps. A separate model
  agreed on every rate, brine rate, share, total and paged list.
- Strangers and wrong roles, odd numbers, text and cursors, and replacing the admin.
- Twenty callers at once, kills during overrides with retries, a second server on the same data, data
  reached through a link, and data files cut short. Nothing was counted twice, or lost without a warning.
- The largest map, forecast and report, where a plan took 0.3 s; 2,500 detours on one run; and a full memory.
- Not tried: a change of winter, and a full disk.

### Bug: a repeated request uses up the memory that's kept for reports and overrides
**Input.** Start with `STET_MEMORY=128M`, an allowance of 1,000,000,000 g and 2 storms. Plan `north`, and a
route that drives `hill` 10 times. As a supervisor, send the second run this report about 42,000 times, each
with a new `Idempotency-Key`, as a client that's stuck in a loop would. It took 18 s.

    {"passes":[{"from_m":0,"to_m":1000,"width_m":5,"rate_g_m2":20,"strength_percent":100}]}

Then override `lane` on the first run with a reason of 2,000 characters, and report that run as a truck.

**The right answer** is 201 and 200. README.md, as reviewed, says that repeating a report doesn't fill the
memory, that a key takes 300 to 500 bytes, and that an account's 100,000 keys take about 50 MB, which can stop
*planning*. NOTES.md says that room is left for about 200 of the very largest overrides.

**What happened.** Both got 507, as did a new plan, on a server with two runs and no earlier override. Reasons
of up to 1,000 characters were still accepted. A truck's own repeats did no harm.

The same refusals followed about 42,000 repeats of `POST /runs/:id/cancel` on a run of 10 legs, or 66,000 of
an engineer's `PUT /areas/harju` with a name of 800 bytes, each with a new key. After a restart, reports and
plans still got 507. Without keys, 101,000 cancellations did no harm.

### For the owner to decide
README.md or NOTES.md names each of these gaps, and the owner has settled some before. Each was seen, and
could hurt a user.

1. **Salt that's ordered after a report isn't held, and the truck can't report it.** With 20,000 g and 2
   storms, report the hill's 10,000 g, and then override `lane`. The run says `salt` at 20, but the truck's
   report of it gets 409. `harju` shows 10,000 g remaining, though it would be 10,000 g over. If a supervisor
   sends just the new pass, it replaces the hill's, which drops out of the total.
2. **Any truck can close any run.** One sent `{"passes":[]}` for a run that held the last 30,000 g. The next
   plan was given that salt, and the real truck's report got 409.
3. **A hill can get sand because of how runs are counted.** With 50,000 g and 5 storms, giving the route a new
   id before the last storm sanded the hill, though its 10,000 g remained. With 30,000 g and 1 storm, the lane
   was salted, and a second run sanded the hill: the storm's worth that's kept back is the first run's own.
4. **An override on a canceled run salts the lane and says `sand` for the hill.** The run reads `open`, and
   `harju` has the hill's salt to spare.
5. **An open run ignores a corrected map or allowance.** `lane` was moved above `lahde`, and then overridden
   and reported. Its salt and the reason went to `harju`, and `lahde` showed neither. With the allowance lowered
   from 30,000 to 10,000 g, the open run still salted the lane, while the next sanded the hill.
6. **Overrides can stall sooner than NOTES.md's "about 200".** Fill 128 MB with runs of 200 legs, and override
   a different section of one run each time, with a reason of 40,000 bytes. About the 90th got 503. Retries,
   and then a reason of three letters, got 503 for about 18 s before one went through. Also, a supervisor
   who has sent 100,000 keys in a day gets 429 for an override that has a key.
7. **Brine.** 20 g/m² at 23% reads 86.9 above an area, where the ticket asks for 87 (NOTES.md's open question).
   Overriding `lane` at that same 20 makes it 87, which took a 30,000 g allowance 4 g over. At 1.9%, the rate
   reads 1,052.6, and a report with a pass at that rate is refused whole.
