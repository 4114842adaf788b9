# Road Salt Caps

A Finnish municipality limits the road salt that's spread above its drinking water. This HTTP service keeps
count of that salt for each protected groundwater area. Before a gritting truck goes out, it says whether to
salt each road, reduce the rate or use sand, so that enough is left for the hills and main roads.

## The words that it uses
- A **winter** runs from 1 July to 30 June, Finnish time, and is named by its first year. So winter 2026 ends
  in June 2027.
- An **area** is a protected groundwater area. Its **allowance** is the dry salt that it may get in one winter.
- A **section** is a piece of road, and is a hill, a main road or a minor road. Its **normal rate** is the salt
  that it gets in a storm. It's made of **stretches**, each of which lies above one area or above none.
- A **route** lists sections in the order that a truck drives them. Each of those drives is a **leg**.
- A **run** is one truck's trip along a route. It has an **instruction** for each leg.
- Salt is **held** for a run from when it's planned until it's reported or canceled, so that no other run is
  given it. An area's **remaining** salt is its allowance, less what's been spread and what's held.
- The **forecast** says how many storms, and other kinds of weather, are still to come this winter. The salt
  that hills and main roads need for them is **kept back** from the minor roads.
- An **override** is a supervisor's order to give a section another rate, for safety. It needs a reason, and is
  accepted however little salt remains.

## Planning and reporting a run
Build the server, and start it with an admin's name and password. It listens on 127.0.0.1:8080 and saves its
data in data/.

    stet build
    ADMIN_NAME=admin ADMIN_PASSWORD='a long password' tmp/main

Run the rest in another shell, with curl and jq. First the admin adds an account for each role.

```sh
call() { curl -s -X "$2" "127.0.0.1:8080$3" -H "Authorization: Bearer $1" ${4:+--json} ${4:+"$4"}; }
token() {
  curl -s 127.0.0.1:8080/login --json '{"name":"'$1'","password":"a long password"}' | jq -r .token
}

admin=$(token admin)
for role in engineer supervisor truck; do
  call $admin POST /accounts '{"name":"'$role'","password":"a long password","role":"'$role'"}' >/dev/null
done
engineer=$(token engineer) supervisor=$(token supervisor) truck=$(token truck)
```

The engineer allows 100 kg above the area `harju`, and maps a route with a minor road and a hill. The minor
road's first 100 m are outside the area.

```sh
call $engineer PUT /areas/harju '{"name":"Harju","allowance_g":100000}' >/dev/null
call $engineer PUT /sections/lane '{"name":"Koulutie","class":"minor","width_m":5,"rate_g_m2":20,
  "stretches":[{"length_m":100},{"length_m":200,"area":"harju"}]}' >/dev/null
call $engineer PUT /sections/hill '{"name":"Rinnetie","class":"hill","width_m":5,"rate_g_m2":20,
  "stretches":[{"length_m":100,"area":"harju"}]}' >/dev/null
call $engineer PUT /routes/north '{"name":"North","legs":[{"section":"lane"},{"section":"hill"}]}' >/dev/null
```

The supervisor expects ten storms, and plans a run. The truck reads its instructions.

```sh
call $supervisor PUT /forecast '{"storms":10}' >/dev/null
run=$(call $supervisor POST /runs '{"route":"north"}' | jq -r .id)
call $truck GET /runs/$run | jq -c '.instructions[] | {section, from_m, to_m, action, rate_g_m2}'
```
```json
{"section":"lane","from_m":0,"to_m":300,"action":"sand","rate_g_m2":0}
{"section":"hill","from_m":300,"to_m":400,"action":"salt","rate_g_m2":20}
```

The hill takes 10 kg in each storm, so it needs the whole allowance, and the lane gets sand. But there's ice by
the school, so the supervisor overrides that. The truck spreads 23% brine on the lane and dry salt on the hill,
and reports both. The engineer then reads the area's total.

```sh
call $supervisor POST /runs/$run/overrides '{"section":"lane","reason":"Ice by the school"}' >/dev/null
call $truck PUT /runs/$run/report '{"passes":[
  {"from_m":0,"to_m":300,"width_m":5,"rate_g_m2":40,"strength_percent":23},
  {"from_m":300,"to_m":400,"width_m":5,"rate_g_m2":20,"strength_percent":100}]}' >/dev/null
call $engineer GET /areas/harju |
  jq '{allowance_g, spread_g, held_g, remaining_g, kept_back_g, reason: .overrides.items[0].reason}'
```
```json
{
  "allowance_g": 100000,
  "spread_g": 19200,
  "held_g": 0,
  "remaining_g": 80800,
  "kept_back_g": 90000,
  "reason": "Ice by the school"
}
```

Fields that end in `_g` are grams of dry salt. The area is charged 9,200 g for its 200 m of the lane, and
10,000 g for the hill. The nine storms to come need more than remains, so the next run reduces the hill's rate.

## The HTTP routes
Anyone who's signed in may read everything but the accounts.

| Route | Who writes | What it does |
|-|-|-|
| `POST /login`, `/logout`, `/password` | anyone | Begins or ends a login, or changes an `old_password` to a `new_password`. |
| `GET POST /accounts`, `DELETE /accounts/:id` | admin | Lists, adds and disables accounts. |
| `GET /areas`, `GET PUT /areas/:id` | engineer | Sets allowances and shows totals. One area's total lists its overrides. |
| `GET /areas/:id/runs` | | Shows what each run adds to the total, oldest first. |
| `GET /sections`, `GET PUT DELETE /sections/:id` | engineer | Maps sections. `class` is `hill`, `main` or `minor`, and `rate_g_m2` is the normal rate. |
| `GET /routes`, `GET PUT DELETE /routes/:id` | engineer | Maps routes. A leg may have `"is_reversed":true`. |
| `GET PUT /forecast` | supervisor | Sets the `storms` and other `kinds` that are still to come. |
| `GET POST /runs`, `GET /runs/:id` | supervisor | Plans a run of a `route` in a `kind` of weather, which defaults to `storm`, and shows its instructions. The list is newest first, and takes `?status=open`, `canceled` or `reported`. |
| `POST /runs/:id/cancel` | supervisor | Frees the salt that a run holds. |
| `GET POST /runs/:id/overrides` | supervisor | Overrides a `section` for a `reason`. Without a `rate_g_m2`, the section gets its full rate for the run's weather. |
| `PUT /runs/:id/report`, `GET /runs/:id/reports` | truck, supervisor | Reports the `passes` that were spread. Distances are from the run's start, and the strength is 100 for dry salt and 0 for sand. |
| `GET /healthz` | | Says that the server is up, and needs no login. |

The reads under /areas take `?winter=2026`, and otherwise show this winter. A long list comes in pages of 50, or
of `?limit=` 1 to 200, and you pass a page's `next` as `?from=` to get the one after it. An error has an `error`
code, a `message`, and the `field` if one is at fault.

## Kinds of weather
A forecast's `storms` counts the kind `storm`, which calls for the normal rate on all roads. Its `kinds` lists up
to 8 others. Each forecast replaces the whole list, so leaving `kinds` out empties it.

| Field | What it is |
|-|-|
| `id` | It's formed like any other id, is unique in the list, and isn't `storm`. |
| `count` | This many are still to come, from 0 to 1,000. |
| `rate_percent` | It's a whole number from 1 to 300. |
| `roads` | It's `all`, or `priority` for hills and main roads alone. Minor roads then get the action `skip`. |

A section's **full rate** for a kind is that percentage of its normal rate, rounded up to 0.1 g/m², and at
most 1,000. An instruction says `salt` at the full rate or more, `reduce` below it, and `sand` at 0.

```sh
call $supervisor PUT /forecast '{"storms":2,"kinds":[
  {"id":"frost","count":8,"rate_percent":25,"roads":"priority"},
  {"id":"ice","count":1,"rate_percent":150,"roads":"all"}]}' >/dev/null
run=$(call $supervisor POST /runs '{"route":"north","kind":"frost"}' | jq -r .id)
```

## Brine rates
A truck that carries brine reads its run at the brine's strength by mass, from 0.1 to 100 with at most one decimal
place. This reads the run of frost that was just planned.

```sh
call $truck GET "/runs/$run?strength_percent=23" | jq -c '.instructions[] | {section, action, rate_g_m2, brine_g_m2}'
```
```json
{"section":"lane","action":"skip","rate_g_m2":0,"brine_g_m2":0}
{"section":"hill","action":"salt","rate_g_m2":5,"brine_g_m2":21.7}
```

The run then shows that `strength_percent`, and each instruction has `brine_g_m2`, which is its `rate_g_m2` times
100, divided by the strength. `rate_g_m2` and `action` still speak of dry salt.

A brine rate is given to the nearest 0.1 g/m², with a half rounded up. But on a section that crosses an area
it's rounded down, so that following a plan can't take the area past its allowance. At 23%, 20 g/m² is 86.9 there,
and 87 elsewhere. An overridden section gets the nearest, so its brine may spread a little more than is held.

## Correcting a report
A run is charged for its latest report alone. Only a supervisor can replace one, and the earlier ones are kept.
Once a run has a report, a truck gets 200 only if its own account sent the latest, with the same passes. Otherwise
it gets 409 `already_reported`, even for a retry under the same `Idempotency-Key`. Give each truck its own account,
since two that share one can't be told apart.

To add salt to a reported run, from a second truck or a later override, a supervisor sends all the passes, old
and new. Any that are left out drop out of the total. The old ones are in the first item of `GET /runs/:id/reports`.

## How salt is rationed
Each kind calls for `count` runs of every route. A run uses up one of its own route's and kind's, unless it's
canceled, and a new forecast starts every count again. So set the forecast again after adding a route, or after a
night in which the routes weren't each run once.

Each plan settles the rates of all the hills and main roads on the map, for the drives still to come of
every kind:
1. An area's *share* is what it has remaining (0 if it's overdrawn), over what its unsettled hills and main
   roads need at their full rates. An area where they need nothing is left out.
2. Take the area with the lowest share, and on a tie, the first id in ASCII order. If its share is 1 or
   more, every unsettled road gets its full rate, and that's the end.
3. Otherwise, each unsettled road that crosses it is settled at that share. In each kind, it gets that share
   of its full rate, rounded down to 0.1 g/m². Its instruction names that area in `limited_by`.
4. In every area that those roads cross, their drives count as spent at those rates. Go back to 1.

A road that's settled below a quarter of its full rate gets sand. It still counts at its settled rate,
since it gets that salt in later runs.

Minor roads share what's left once `kept_back_g` is set aside. That's the hills' and main roads' salt at
their full rates, and never less than one storm's. Minor roads need nothing for a `priority` kind. In the
others they're all reduced in the same proportion, and get sand below half of their full rate. One that crosses
several areas follows the shortest of them. NOTES.md has the finer rules and the limits.

### Weather that wasn't forecast
A route can still be run in a kind of which it has none left. That run counts once, and uses up no other kind. If
there's too little salt for it, its hills share the area's shortage.

Such weather is likely to reach the other routes too. So what's kept from that run's minor roads counts at least
one run of its kind on every route, even one that has already been out that night. It counts nothing extra for a
road that's on no route, and changes neither the shares nor `kept_back_g` in an area's total.

### Saving a forecast during a storm
Count the storm that's under way, and list the runs that have already been planned for it in `includes_runs`:

    {"storms":2,"includes_runs":["the id of tonight's run of north"]}

Each listed run uses up one of its route's and kind's, unless it's canceled, then or later. One whose kind the
forecast lacks uses up nothing. Runs that the latest forecast doesn't list count only if they're planned after
it, so list them again each time that you save it. Otherwise salt is kept back for them twice, and hills may
be cut for it.

The list takes up to 200 of this winter's runs, each once. The forecast's reply doesn't show it.

## Next winter's allowance
`PUT /areas/:id` takes `?winter=`, which may be this winter, the default, or the next. The allowance applies
from that winter on, and the name changes at once. Saving this winter's leaves one that was saved for the next.
Any other winter, or the next for a new area, gets 400.

## Retrying a write
Send an `Idempotency-Key` header to retry a POST safely. If the first reply wasn't kept, the retry gets 409
`already_done`.

A report, a cancellation or a save of an area, section or route stores nothing if it changes nothing. Its key
stays unused, so a retry runs afresh, and can undo a change that was made in between. Every forecast is a
change, since it starts the counts again.

A key is kept in memory for a day, along with its reply. Replies of up to 1 MiB are kept, or of up to 2,000
bytes once the memory is half full. These were measured:

| The reply | Its size | Memory for each key | For 100,000 keys |
|-|-|-|-|
| A forecast with just storms | 100 bytes | 0.4 KB | 40 MB |
| A forecast with 8 kinds and the longest ids | 1 KB | 1.8 KB | 180 MB |
| A route of 48 legs, which is about as long as a run of 10 | 1.9 KB | 2.6 KB | 260 MB |
| A route of 500 legs | 20 KB | 22 KB | 2.2 GB |

An account may store 100,000 keys in a day, and then gets 429 for a new one, even on an override. So one
account's keys can stop planning on a small server until they expire.

## Running the server
`HOST`, `PORT` and `DATA` say where it listens and saves its data, and `HOSTS` lists any public names that it
answers to. `stet release` writes a build that you can ship to out/. An older build refuses data that has a field
which it doesn't know, such as a kind of weather.

Every run of every winter stays in memory, at about 60 KB for one of 200 legs. `STET_MEMORY` sets the limit, which
is otherwise the machine's. Give it at least `128M`, and raise it when the log warns that half is used. NOTES.md
says what's refused as the memory fills.

### Replacing an admin
Restart the server with an `ADMIN_NAME` that no account has had, and an `ADMIN_PASSWORD` for it. That adds
the new admin, and disables every earlier one before a request is served. Other accounts and their logins
stay, so look through `GET /accounts` for any that the old admin shouldn't have added.

A start that adds nobody disables and enables nobody. That's one with no name, a name that's been used or a
password that's refused, so check that the new admin can log in. If an older version left several admins
working, they stay until you add another.

## What's proved, and what's only tested
The arithmetic is proved for every map, forecast and report:
- A report's salt is divided among the areas without gaining or losing a gram.
- A plan holds no more salt than an area has remaining, and a truck that follows it is charged no more than was
  held, whether it spreads dry salt or brine.
- A plan cuts a hill or a main road only where an area is short, and then gives that run's minor roads in the
  area no salt.
- No shortage refuses an override, and each one is recorded for good with its reason.

The server around that arithmetic is mostly only tested. That includes adding up an area's total, logins, showing
the right answer to a request, surviving crashes and retries, and keeping memory free for overrides. Each change's
role is also checked before it's saved. `stet prove` runs the proofs, and `stet test --scripts` runs the tests.

### The proofs in detail
The proofs cover calls that return, so they don't rule out a crash, and they take the store's word for
how it keeps rows. Most cover just the code that works out an answer. That an HTTP route gives that code the
right values, saves its answer and shows it is only tested. A route may also refuse a request for the
caller's role, a bad field, or a lack of memory or disk.

**Proved of a report,** for every input:
- Its shares, including the one outside all areas, add up to the dry salt that was spread, to the
  nearest gram. Each is less than a gram from the exact amount above its area, and an area that the
  run doesn't cross pays nothing.
- If a run's first report follows its instructions, no area's share is more than the run held there.
  Following them means one pass for each, in order and over just its distances, with no more dry salt to the
  meter than was ordered.
- The same goes if those passes have the instructions' widths and brine rates, at any strengths, as long as
  no override is in force on the run.
- The code that records one accepts a truck's only if the run's latest report then has those passes, and that
  truck as its sender. It accepts every first report, its sender's repeats, and all of a supervisor's. A retry
  under a used key doesn't reach that code, so its answer is only tested.

**Proved of a new run,** for any stored map, forecast and earlier runs:
- Planning refuses only an unknown route, a winter with no forecast or a kind that the forecast lacks.
  The run follows the map, and has its kind's full rates and roads.
- It holds no more salt than each area has remaining, and its minor roads get none of what's kept
  back. The needs and what's kept back are as described above and in NOTES.md. So they allow for the runs that
  the forecast lists, and what's kept back has a run on every route if this one has used up its kind.
- Its hills and main roads get the rates, and the `limited_by`, that the four steps above give.
- A hill or a main road loses salt only if one of its areas is short. It gets at least what it would if
  that area cut all of them in the same proportion, and every minor road of that run above that area
  gets no salt.
- In a `priority` run, a minor road gets no salt and no `limited_by`. In any other, it loses salt only if
  one of its areas can't spare it, and then in proportion to that shortage, or all of it if the rate would
  be too low to help.

**Proved of an instruction's action:** it's `skip` just for a minor road in a `priority` run with no
override in force. Otherwise it's `sand` at 0, `reduce` below the full rate, and `salt` from there up.

**Proved of brine rates,** for any run and strength:
- With a strength, every instruction has a brine rate, and without one, none does. It carries the
  instruction's dry salt, rounded as described above.
- It's more than 0 for `salt` and `reduce`, and 0 for `sand` and `skip`.

**Proved of an override:**
- The code that gives one refuses only an unknown run or section. It's then in force at its rate, and
  the run's overrides on other sections still are. A section that it adds to the run follows the map,
  with its full rate for the run's kind, and the rest of a canceled run stays canceled.
- It's recorded for its run's winter, with its reason and the grams that were planned and ordered, in each
  area that its section crosses. That goes by the run's copy of the section, even if the map has changed.

**Proved of the totals:** what's remaining is the winter's allowance, less what's spread and held. A run's
held salt and its saved charge count once in each area that it crosses, in its own winter. Adding them up is
only tested, and so is that the saved charge is that of the run's latest report. What's kept back is as
described above.

**Proved of setting an allowance:** its winter gets that amount, every earlier winter keeps its own, and one
that was saved for a later winter stays. Which winter a request sets is only tested.

**Proved for every HTTP route,** and also checked on every write:
- Areas, runs, reports and overrides are never removed.
- A run keeps its winter, its weather and its plan. Only a report changes its charge or marks it as reported.
- A forecast can only be saved if the runs that it lists are of its own winter.
- An override that's put in force is also recorded, and a newly recorded one is in force, with the same rate
  and reason.
- A section can only be saved if its areas are on the map, and a gritting route only if its sections are.
- A section can't be removed if a gritting route is found to use it. Finding those routes is only tested.

### What's only checked on every write
A write is refused unless it comes from the right role, a run that it adds takes no area past its allowance, a
forecast that it saves starts every count again, and it leaves the map within its quota.

### What's only tested
- The server agrees with a plain model, through plans, overrides, cancellations, reports, corrections,
  new forecasts, changes to the map, next winter's allowances, restarts and a change of winter, in mixed weather
  and with brine of any strength.
- Bad strengths are refused, and several trucks can read one run at once. The compiler checks that a read saves
  nothing.
- The four steps come to an end, and an area cuts a hill or a main road only if the settled rates would use all of
  its salt, apart from rounding.
- An area with enough for its hills and main roads never cuts them in a whole winter that goes as forecast and
  ordered, in whatever order the kinds come, even if the forecast is saved during a storm with that storm's runs
  listed.
- On a night when every route is run once, in a winter of such nights, an area that has salted a minor road
  cuts no hill, whether or not the weather was forecast.
- In a whole winter that goes as forecast, an area never cuts a hill after it has salted a minor road, and after a
  cut its minor roads get only what the hills couldn't use.
- The server as a whole accepts an override, even when its memory is too full for runs and reports. NOTES.md says
  where that stops. On a simulated disk that takes nothing, it's refused and can be sent again.
- Trucks can still report once the memory is too full for new runs, and repeating a report, cancellation,
  forecast or save of the map doesn't use the room that's kept for reports and overrides.
- Only the latest admin can act, after any restarts, and after a crash while one is being added.
- Crashes, races and retries lose or repeat nothing.
- Tests alone also cover accounts, pages of lists, which winter a date is in, which forecasts are refused, and the
  largest map and forecast.
