# Road Salt Caps

An HTTP service that traces gritting runs onto protected groundwater areas, and meters each area's
salt allowance for the winter. Before a run it says, section by section, whether to salt, reduce the
rate or use sand, for that run's kind of weather, keeping enough back for hills and main roads.

## Running it

    stet build
    ADMIN_NAME=admin ADMIN_PASSWORD='a long password' tmp/main

It listens on 127.0.0.1:8080 and saves its data in data/. `HOST`, `PORT` and `DATA` change those, and
`HOSTS` lists any public names that it answers to. For a build to ship, `stet release` writes one to
out/.

Every run stays in memory, at about 60 KB for one of 200 legs. `STET_MEMORY` sets the limit, which is
otherwise the machine's. Give it at least `128M`, and raise it when the log warns that half is used.

To try it, run this in another shell, with curl and jq:

```sh
call() { curl -s -X "$2" "127.0.0.1:8080$3" -H "Authorization: Bearer $1" ${4:+--json "$4"}; echo; }
token() {
  curl -s 127.0.0.1:8080/login --json '{"name":"'$1'","password":"a long password"}' | jq -r .token
}

admin=$(token admin)
for role in engineer supervisor truck; do
  call $admin POST /accounts '{"name":"'$role'","password":"a long password","role":"'$role'"}'
done
engineer=$(token engineer) supervisor=$(token supervisor) truck=$(token truck)

# The map. A stretch with no area is outside them all.
call $engineer PUT /areas/harju '{"name":"Harju","allowance_g":100000}'
call $engineer PUT /sections/lane '{"name":"Koulutie","class":"minor","width_m":5,"rate_g_m2":20,
  "stretches":[{"length_m":100},{"length_m":200,"area":"harju"}]}'
call $engineer PUT /sections/hill '{"name":"Rinnetie","class":"hill","width_m":5,"rate_g_m2":20,
  "stretches":[{"length_m":100,"area":"harju"}]}'
call $engineer PUT /routes/north '{"name":"North","legs":[{"section":"lane"},{"section":"hill"}]}'

# Ten storms need all 100 kg for the hill, so the lane gets sand, until it's overridden.
call $supervisor PUT /forecast '{"storms":10}'
run=$(call $supervisor POST /runs '{"route":"north"}' | jq -r .id)
call $truck GET /runs/$run
call $supervisor POST /runs/$run/overrides '{"section":"lane","reason":"Ice by the school"}'

# Brine on the lane and dry salt on the hill put 19,200 g on the area.
call $truck PUT /runs/$run/report '{"passes":[
  {"from_m":0,"to_m":300,"width_m":5,"rate_g_m2":40,"strength_percent":23},
  {"from_m":300,"to_m":400,"width_m":5,"rate_g_m2":20,"strength_percent":100}]}'
call $engineer GET /areas/harju

# In a frost, the lane is skipped, and the hill gets a quarter of its normal rate: 5 g/m².
call $supervisor PUT /forecast '{"storms":2,"kinds":[
  {"id":"frost","count":8,"rate_percent":25,"roads":"priority"},
  {"id":"ice","count":1,"rate_percent":150,"roads":"all"}]}'
run=$(call $supervisor POST /runs '{"route":"north","kind":"frost"}' | jq -r .id)

# A truck with 23% brine sets its spreader to 0 on the lane, and to 21.7 g/m² on the hill.
call $truck GET "/runs/$run?strength_percent=23"
```

## Replacing an admin
Restart the server with an `ADMIN_NAME` that no account has had, and an `ADMIN_PASSWORD` for it. That adds
the new admin, and disables every earlier one before a request is served. Other accounts and their logins
stay, so look through `GET /accounts` for any that the old admin shouldn't have added.

A start that adds nobody disables and enables nobody. That's one with no name, a name that's been used or a
password that's refused, so check that the new admin can log in. If an older version left several admins
working, they stay until you add another.

## Next winter's allowance
`PUT /areas/:id` takes `?winter=`, which may be this winter, the default, or the next. The allowance applies
from that winter on, and the name changes at once. Saving this winter's leaves one that was saved for the next.
Any other winter, or the next for a new area, gets 400.

## Kinds of weather
A forecast's `storms` counts the kind `storm`, which is 100% on all roads. Its `kinds` lists up to 8 others:

| Field | What it is |
|-|-|
| `id` | Formed like any other id, unique in the list, and not `storm` |
| `count` | How many are still to come, 0 to 1,000 |
| `rate_percent` | A whole number, 1 to 300 |
| `roads` | `all`, or `priority` for hills and main roads alone. Minor roads then get the action `skip` |

A section's *full rate* for a kind is that percentage of its normal rate, rounded up to 0.1 g/m², and at
most 1,000. Each forecast replaces the whole list, so leaving `kinds` out empties it.

## Brine rates
`GET /runs/:id?strength_percent=23` reads a run for brine of that strength by mass, from 0.1 to 100 with at
most one decimal place. The run then shows that `strength_percent`, and each instruction has `brine_g_m2`,
which is its `rate_g_m2` times 100, divided by the strength. `rate_g_m2` and `action` still speak of dry
salt, and nothing is stored.

A brine rate is given to the nearest 0.1 g/m², with a half rounded up. But on a section that crosses an area
it's rounded down, unless it's overridden, so that following a plan can't take the area past its allowance.
At 23%, 20 g/m² is 86.9 there, and 87 elsewhere.

## How salt is rationed
Each kind calls for `count` runs of every route. An area's *remaining* salt is its allowance, less what's
been reported, less what's *held* for runs that haven't reported yet.

Each plan settles the rates of all the hills and main roads on the map, for the drives still to come of
every kind:
1. An area's *share* is what it has remaining (0 if it's overdrawn), over what its unsettled hills and main
   roads need at their full rates. An area where they need nothing is left out.
2. Take the area with the lowest share, and on a tie, the first id in ASCII order. If its share is 1 or
   more, every unsettled road gets its full rate, and that's the end.
3. Otherwise, each unsettled road that crosses it is settled at that share. In each kind, it gets that share
   of its full rate, rounded down to 0.1 g/m². Its instruction names that area in `limited_by`.
4. In every area that those roads cross, their drives count as spent at those rates. Go back to 1.

A road that's settled below a quarter of its full rate gets sand. It still counts at its settled rate,
since it gets that salt in later runs.

Minor roads share what's left once `kept_back_g` is set aside, which is the hills' and main roads' salt at
their full rates, and never less than one storm's. Minor roads need nothing for a `priority` kind. In the
others they're all reduced in the same proportion, and one that crosses several areas follows the shortest
of them. NOTES.md has the finer rules.

When a route is planned for a kind of which it has none left, what's kept from its minor roads counts at least
one run of that kind on every route. That changes neither the shares nor `kept_back_g` in an area's total.

Each kind is counted off by each route's runs. So set the forecast again after adding a route, or after a
night in which the routes weren't each run once.

### Saving a forecast during a storm
Count the storm that's under way, and list the runs that have already been planned for it in `includes_runs`:

    {"storms":2,"includes_runs":["the id of tonight's run of north"]}

Each listed run uses up one of its route's and kind's, unless it's canceled, then or later. One whose kind the
forecast lacks uses up nothing. Runs that the latest forecast doesn't list count only if they're planned after
it, so list them again each time that you save it. Otherwise salt is kept back for them twice, and hills may
be cut for it.

The list takes up to 200 of this winter's runs, each once. The forecast's reply doesn't show it.

## Reports
A run is charged for its latest report alone. Once it has one, a truck gets 200 only if its own account sent
that report, with the same passes. Otherwise it gets 409 `already_reported`, even for a retry under the same
`Idempotency-Key`. Give each truck its own account, since two that share one can't be told apart.

To add salt to a reported run, from a second truck or a later override, a supervisor sends all the passes, old
and new. The old ones are in the first item of `GET /runs/:id/reports`.

## Routes
Anyone who's signed in may read everything but the accounts. Fields that end in `_g` are grams of
dry salt.

| Route | Who writes | What it's for |
|-|-|-|
| `POST /login`, `/logout`, `/password` | anyone | Sessions. `/password` takes `old_password` and `new_password` |
| `GET POST /accounts`, `DELETE /accounts/:id` | admin | Adding and disabling accounts |
| `GET /areas`, `GET PUT /areas/:id` | engineer | Allowances and totals. One area's total lists its overrides |
| `GET /areas/:id/runs` | | What each run adds to the total |
| `GET /sections`, `GET PUT DELETE /sections/:id` | engineer | `class` is `hill`, `main` or `minor`, and the rate is the normal one, in dry salt |
| `GET /routes`, `GET PUT DELETE /routes/:id` | engineer | A leg may have `"is_reversed":true` |
| `GET PUT /forecast` | supervisor | The `storms` and other `kinds` still to come when it's set, including one that's under way, whose runs so far go in `includes_runs` |
| `GET POST /runs`, `GET /runs/:id` | supervisor | Instructions, for a `route` and a `kind`, which defaults to `storm`. One run takes `?strength_percent=`, and the list takes `?status=open`, `canceled` or `reported` |
| `POST /runs/:id/cancel` | supervisor | Frees the salt that a run holds |
| `GET POST /runs/:id/overrides` | supervisor | Takes a `section`, a `reason` and, if it isn't the full one for the run's kind, a `rate_g_m2` |
| `PUT /runs/:id/report`, `GET /runs/:id/reports` | truck, supervisor | Distances are from the run's start. Strength is 100 for dry salt and 0 for sand |
| `GET /healthz` | | Needs no login |

The reads under /areas take `?winter=2026`, which means July 2026 to June 2027. A long list comes in
pages: pass its `next` as `?from=`. Send an `Idempotency-Key` header to retry a POST safely. If the
first reply wasn't kept, the retry gets 409 `already_done`. An error has an `error` code, a `message`,
and the `field` if one is at fault.

A key is kept in memory for a day, along with its reply. Replies of up to 1 MiB are kept, or of up to 2,000
bytes once the memory is half full. These were measured:

| The reply | Its size | Memory for each key | For 100,000 keys |
|-|-|-|-|
| A forecast with just storms | 100 bytes | 0.4 KB | 40 MB |
| A forecast with 8 kinds and the longest ids | 1 KB | 1.8 KB | 180 MB |
| A route of 48 legs, which is about as long as a run of 10 | 1.9 KB | 2.6 KB | 260 MB |
| A route of 500 legs | 20 KB | 22 KB | 2.2 GB |

An account may store 100,000 keys in a day, and then gets 429 for a new one, even on an override. So one
account's keys can stop planning on a small server until they expire. Forecasts and saves of the map get 507
when new runs do, which leaves room for reports and overrides. The keys of cancellations, removals and the
routes for accounts are stored even then.

A report, a cancellation or a save of an area, section or route stores nothing if it changes nothing. Its key
stays unused, so a retry runs afresh, and can undo a change that was made in between. Every forecast is a
change, since it starts the counts again.

## What's proved, and what isn't
The proofs cover calls that return, so they don't rule out a crash, and they take the store's word for
how it keeps rows. Most cover just the code that works out an answer. That an HTTP route gives that code the
right values, saves its answer and shows it is only tested. A route may also refuse a request for the
caller's role, a bad field, or a lack of memory or disk.

**Proved of a report,** for every input:
- Its shares, including the one outside all areas, add up to the dry salt that was spread, to the
  nearest gram. Each is less than a gram from the exact amount above its area, and an area that the
  run doesn't cross pays nothing.
- If a run's first report follows its instructions, no area's share is more than the run held there.
  Following them means one pass for each, in order and over just its distances, with no more dry salt to the
  meter than was ordered.
- The same goes if those passes have the instructions' widths and brine rates, at any strengths, as long as
  no override is in force on the run.
- The code that records one accepts a truck's only if the run's latest report then has those passes, and that
  truck as its sender. It accepts every first report, its sender's repeats, and all of a supervisor's. A retry
  under a used key doesn't reach that code, so its answer is only tested.

**Proved of a new run,** for any stored map, forecast and earlier runs:
- Planning refuses only an unknown route, a winter with no forecast or a kind that the forecast lacks.
  The run follows the map, and has its kind's full rates and roads.
- It holds no more salt than each area has remaining, and its minor roads get none of what's kept
  back. The needs and what's kept back are as described above and in NOTES.md. So they allow for the runs that
  the forecast lists, and what's kept back has a run on every route if this one has used up its kind.
- Its hills and main roads get the rates, and the `limited_by`, that the four steps above give.
- A hill or a main road loses salt only if one of its areas is short. It gets at least what it would if
  that area cut all of them in the same proportion, and every minor road of that run above that area
  gets no salt.
- In a `priority` run, a minor road gets no salt and no `limited_by`. In any other, it loses salt only if
  one of its areas can't spare it, and then in proportion to that shortage, or all of it if the rate would
  be too low to help.

**Proved of an instruction's action:** it's `skip` just for a minor road in a `priority` run with no
override in force. Otherwise it's `sand` at 0, `reduce` below the full rate, and `salt` from there up.

**Proved of brine rates,** for any run and strength:
- With a strength, every instruction has a brine rate, and without one, none does. It carries the
  instruction's dry salt, rounded as described above.
- It's more than 0 for `salt` and `reduce`, and 0 for `sand` and `skip`.

**Proved of an override:**
- The code that gives one refuses only an unknown run or section. It's then in force at its rate, and
  the run's overrides on other sections still are. A section that it adds to the run follows the map,
  with its full rate for the run's kind, and the rest of a canceled run stays canceled.
- It's recorded for its run's winter, with its reason and the grams that were planned and ordered, in each
  area that its section crosses. That goes by the run's copy of the section, even if the map has changed.

**Proved of the totals:** what's remaining is the winter's allowance, less what's spread and held. A run's
held salt and its saved charge count once in each area that it crosses, in its own winter. Adding them up is
only tested, and so is that the saved charge is that of the run's latest report.

**Proved of setting an allowance:** its winter gets that amount, every earlier winter keeps its own, and one
that was saved for a later winter stays. Which winter a request sets is only tested.

**Proved for every route,** and also checked on every write:
- Areas, runs, reports and overrides are never removed.
- A run keeps its winter, its weather and its plan. Only a report changes its charge or marks it as reported.
- A forecast can only be saved if the runs that it lists are of its own winter.
- An override that's put in force is also recorded, and a newly recorded one is in force, with the same rate
  and reason.
- A section can only be saved if its areas are on the map, and a gritting route only if its sections are.
- A section can't be removed if a gritting route is found to use it. Finding those routes is only tested.

**Only checked on every write,** which is refused if it breaks one: each kind of change comes from its
role; a run that's being added takes no area past its allowance; a new forecast starts every count
again; and the map is within its quota.

**Only tested:**
- That the server agrees with a plain model, through plans, overrides, cancellations, reports, corrections,
  new forecasts, changes to the map, next winter's allowances, restarts and a change of winter, in mixed weather
  and with brine of any strength.
- Which strengths are refused, and that several trucks can read one run at once. The compiler checks that
  a read saves nothing.
- That the four steps come to an end, and that an area cuts a hill or a main road only if the settled rates
  would use all of its salt, apart from rounding.
- That an area with enough for its hills and main roads never cuts them in a whole winter that goes as
  forecast and ordered, in whatever order the kinds come, even if the forecast is saved during a storm with
  that storm's runs listed.
- That on a night when every route is run once, in a winter of such nights, an area that has salted a minor road
  cuts no hill, whether or not the weather was forecast.
- The order of cuts across a whole winter that goes as forecast: an area never cuts a hill after it has
  salted a minor road, and after a cut its minor roads get only what the hills couldn't use.
- That the server as a whole accepts an override, even when its memory is too full for runs and reports.
  NOTES.md says where that stops. On a disk that takes nothing, it's refused and can be sent again.
- That trucks can still report once it's too full for new runs, and that repeating a report, cancellation,
  forecast or save of the map doesn't use the room that's kept for reports and overrides.
- That only the latest admin can act, after any restarts, and after a crash while one is being added.
- Which winter a date is in; which forecasts are refused; accounts; the largest map and forecast; and
  that crashes, races and retries lose or repeat nothing.
