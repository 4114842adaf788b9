# Road Salt Caps

An HTTP service that traces gritting runs onto protected groundwater areas, and meters each area's
salt allowance for the winter. Before a run it says, section by section, whether to salt, reduce the
rate or use sand, keeping enough back for hills and main roads.

## Running it

    stet build
    ADMIN_NAME=admin ADMIN_PASSWORD='a long password' tmp/main

It listens on 127.0.0.1:8080 and saves its data in data/. `HOST`, `PORT` and `DATA` change those, and
`HOSTS` lists any public names that it answers to. For a build to ship, `stet release` writes one to
out/. To try it, run this in another shell, with curl and jq:

```sh
call() { curl -s -X "$2" "127.0.0.1:8080$3" -H "Authorization: Bearer $1" ${4:+--json "$4"}; echo; }
token() {
  curl -s 127.0.0.1:8080/login --json '{"name":"'$1'","password":"a long password"}' | jq -r .token
}

admin=$(token admin)
for role in engineer supervisor truck; do
  call $admin POST /accounts '{"name":"'$role'","password":"a long password","role":"'$role'"}'
done
engineer=$(token engineer) supervisor=$(token supervisor) truck=$(token truck)

# The map. A stretch with no area is outside them all.
call $engineer PUT /areas/harju '{"name":"Harju","allowance_g":100000}'
call $engineer PUT /sections/lane '{"name":"Koulutie","class":"minor","width_m":5,"rate_g_m2":20,
  "stretches":[{"length_m":100},{"length_m":200,"area":"harju"}]}'
call $engineer PUT /sections/hill '{"name":"Rinnetie","class":"hill","width_m":5,"rate_g_m2":20,
  "stretches":[{"length_m":100,"area":"harju"}]}'
call $engineer PUT /routes/north '{"name":"North","legs":[{"section":"lane"},{"section":"hill"}]}'

# Ten storms need all 100 kg for the hill, so the lane gets sand, until it's overridden.
call $supervisor PUT /forecast '{"storms":10}'
run=$(call $supervisor POST /runs '{"route":"north"}' | jq -r .id)
call $truck GET /runs/$run
call $supervisor POST /runs/$run/overrides '{"section":"lane","reason":"Ice by the school"}'

# Brine on the lane and dry salt on the hill put 19,200 g on the area.
call $truck PUT /runs/$run/report '{"passes":[
  {"from_m":0,"to_m":300,"width_m":5,"rate_g_m2":40,"strength_percent":23},
  {"from_m":300,"to_m":400,"width_m":5,"rate_g_m2":20,"strength_percent":100}]}'
call $engineer GET /areas/harju
```

## How salt is rationed
A storm calls for one run of every route. An area's *remaining* salt is its allowance, less what's
been reported, less what's *held* for runs that haven't reported yet.

Hills and main roads get their normal rate if what remains covers them for all the expected storms.
If it doesn't, they're all reduced in the same proportion. Minor roads share what's left over in the
same way. A section that crosses several areas follows the shortest of them, which its instruction
names in `limited_by`. NOTES.md has the finer rules.

## Routes
Anyone who's signed in may read everything but the accounts. Fields that end in `_g` are grams of
dry salt.

| Route | Who writes | What it's for |
|-|-|-|
| `POST /login`, `/logout`, `/password` | anyone | Sessions. `/password` takes `old_password` and `new_password` |
| `GET POST /accounts`, `DELETE /accounts/:id` | admin | Adding and disabling accounts |
| `GET /areas`, `GET PUT /areas/:id` | engineer | Allowances and totals. One area's total lists its overrides |
| `GET /areas/:id/runs` | | What each run adds to the total |
| `GET /sections`, `GET PUT DELETE /sections/:id` | engineer | `class` is `hill`, `main` or `minor`, and the rate is the normal one, in dry salt |
| `GET /routes`, `GET PUT DELETE /routes/:id` | engineer | A leg may have `"is_reversed":true` |
| `GET PUT /forecast` | supervisor | The storms still to come, including one that's under way |
| `GET POST /runs`, `GET /runs/:id` | supervisor | Instructions. The list takes `?status=open`, `canceled` or `reported` |
| `POST /runs/:id/cancel` | supervisor | Frees the salt that a run holds |
| `GET POST /runs/:id/overrides` | supervisor | Takes a `section`, a `reason` and, if it isn't the normal one, a `rate_g_m2` |
| `PUT /runs/:id/report`, `GET /runs/:id/reports` | truck, supervisor | Distances are from the run's start. Strength is 100 for dry salt and 0 for sand |
| `GET /healthz` | | Needs no login |

The reads under /areas take `?winter=2026`, which means July 2026 to June 2027. A long list comes in
pages: pass its `next` as `?from=`. Send an `Idempotency-Key` header to retry a POST safely. An error
has an `error` code, a `message`, and the `field` if one is at fault.

## What's proved, and what isn't
**Proved,** for every input:
- A report's shares, including the one outside all areas, add up to the dry salt that was spread, to
  the nearest gram. Each is less than a gram from the exact amount above its area.
- Given what each area has left and needs, a run's instructions order no more than is left. If they
  salt a minor road, the hills and main roads still have enough for their later runs.
- A section loses salt only if one of its areas is short. If it's a hill or a main road, every minor
  road of that run above that area gets sand.
- While an override is in force, its rate is the one that's ordered.

**Checked on every write,** which is refused if it breaks one: a new run takes no area past its
allowance; runs, reports and overrides are never removed; only a report changes a run's charge; and
each kind of change comes from its role.

**Only tested:** working out what an area has left and needs, and so that the rules hold across runs
and whole winters; how far a rate is reduced; laying a route out for tracing; that overrides are
accepted and listed; the replies; accounts; and that crashes, races and retries lose or repeat nothing.
