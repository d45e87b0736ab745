# Balloon Chase Crew

Race a van along country lanes to meet a hot-air balloon that travels with the wind and ignores every road. The pilot is low on fuel, and will land in the nearest clear field downwind that has a gate. Once she has picked it she flies straight there, whatever the wind does, and that's your time to reach the gate. The panel counts it down. You start with 100 points, and lose 8 for each minute that she waits.

    stet build
    tmp/main             # a random map
    tmp/main --map 12    # the same lanes and winds every time

It needs a UTF-8 terminal of at least 80 by 24. A chase takes up to about a minute.

| Key | What it does |
|-|-|
| arrows, or `h` `j` `k` `l` | Drive. The van follows bends by itself. Press early, and it takes the next turn that way |
| space | Stop |
| `c`, `d` | Ask her to climb or descend into another wind. You have three calls, and each takes effect two game minutes later. If she has picked a field by then, it's given back |
| `v` | Plan. Stop the clock, and see where each call would take her before you spend one |
| `p`, `f` | Pause, fast-forward |
| `n`, `r` | New map, or retry this one, whenever the clock is stopped |
| `?`, `q` | Help, quit |

Shaded fields are where she may land, and white dots are her course if the reported winds hold. They won't. When the reported winds lead to no field, the dots follow a nearby guess that does. No chance reads more than 95% until she has picked a field, and one that the balloon would partly hide is left off the map. If the forecast is somewhere that you can't reach in time, use the radio. Every map can be played for full marks, though it may take a retry to learn its winds.

While a call is still to take effect, ↑ for a climb or ↓ for a descent marks where she'll be when it does. Like the dots, it goes by the reported wind, so it can move if that has changed. It shares a tile with a gate or the van, as in `▸↑` or `[↑`, but the balloon or a field's chance or letter can hide it.

The panel says "May be too late" under a call if, on the reported wind, she'd have to pick her field by the time that it's due, because she'd be leaving the map or have no field left downwind. She still agrees to the call.

The forecast, the mark and the warning go by the reported wind alone. After a change of wind, a call may take effect on another tile or be given back with no warning, and she may pick a field that wasn't shaded.

## The plan
Up and down select No call, Climb or Descend, and the map shows the forecast and the call's mark that you'd get. Any warning for that call is under the three choices. Each choice has a rating, which is your mean score over the flights that the forecast tries, assuming that you head for the right gate. Below are its likeliest fields, lettered on the map, each with its chance, the earliest that the van can be at its gate, and her earliest touchdown there. Left and right select a field, and light a quickest route to its gate.

Escape or `v` closes the plan and changes nothing. Enter makes the call, if any, and keeps the route lit as you drive, with the time that you'd be there. You still steer. Once she picks her field, the route leads to her gate instead. On the result, ↑ and ↓ mark where your calls took effect.

## What's proved
Times are on the game's clock, which moves five seconds at a tick.

- **Her field.** She only lands in the middle of a clear field that has a gate, and no such field was nearer and downwind when she picked it. A tie goes to the one that's listed first. Downwind is by the wind that last carried her, and she never changes her mind.
- **Her gate.** On every map, each gate is within its field and beside a lane, and roads lead to that lane from wherever the van has got to.
- **Her drift.** She goes with the real wind at her height until 18:00. She stops sooner only if going on would take her off the map, or leave no suitable field downwind.
- **Her landing.** Once she has picked a field, she flies straight to it at about 22 m a tick, and always gets down.
- **The countdown.** From the moment that she picks, it gives the exact time left until she touches down. It's never less than 0:05.
- **The reports.** Each is a wind that has really blown at that height. While she drifts, they arrive for her level every two minutes and when she reaches it, and for all levels every eight minutes. None arrives at any other time.
- **The forecast.** It depends on the reports, the calls, the map, the time and her position, and never on the real weather. It only names clear fields that have gates, gives none of them more than 95%, and is kept up to date.
- **The radio.** She stays at 600 m until she's called, and there are at most three calls. Each moves her one level exactly two minutes later, unless she has picked a field by then. In that case, and no other, the call is given back. That doesn't change where or when she lands, and the call can't be used again.
- **A refused call.** It costs nothing. She only refuses if you have no calls left, another is still to take effect, there's no level that way, it's 16:00 or later, or she has picked a field.
- **A call's mark.** A call has a tile to mark from when she agrees to it until it takes effect or is given back, and at no other time. That tile is on the map, and goes by her position and the reports, never by the real weather. A refused call doesn't change it. As long as the report of her wind stays right and she keeps drifting, the tile stays the same, and she's on it when the call takes effect. Drawing the mark is only tested.
- **The warning.** Whether a call may be too late goes by her position, the map and the reports, never by the real weather. As long as the report of her wind stays right, that doesn't change while the call is open: she gives the call back if it has the warning, and acts on it if it doesn't. Showing the warning is only tested.
- **The van.** It moves a tile at a time, only onto a lane or a ford, and stays at least 30 seconds on a lane that it drives onto, or two minutes on a ford. If it's steered toward a road beside it, it goes there as soon as that time is up, unless it's stopped or steered toward another road beside it first. It stays where it's parked, and can't leave her gate once she has picked the field.
- **The plan.** Opening it, selecting in it and closing it change nothing else, and the clock doesn't run while it's open. Like the forecast, it knows nothing of the real weather, or of which field she's about to pick. Its forecast for each call is exactly the one that you get by making that call, whether from the plan or not. It rules out just the calls that she'd refuse, and you can't select those. No row has more than 95% until she has picked a field, and from then on any row is that field, at 100%. That it shows the same mark and warning as you'd get is only tested.
- **The route.** Every route, in the plan or kept, leads by road from the van to its gate. A kept one leads to her gate once she has picked a field. If you steer along a route without delay, the van is there at exactly the route's time, and no drive gets it there sooner.
- **The tracks.** Hers has her position at each tick up to her touchdown, and the van's has each tile that it moved to.
- **The score.** The clock runs until she's down and the van is at her gate. Her wait is the time from her touchdown until the van arrived, or nothing if it was early. That costs 8 points a minute, rounded against you and stopping at 0. Only no wait at all scores 100, and a longer wait never scores more.

## Where the proofs stop
- They end at the game's state. Nothing about the keys, which order each one gives, the real-time pace or the screen is proved.
- They don't say that the forecast is any good, or that there is one.
- They go by the map's list of fields. That a clear field's tiles are all grass, with no river or lane across them, is only tested.
- They don't rule out a panic, or show that the search for a map or a route ends.
- They share a few small functions with the code, which are only tested: a field's middle, which tile she's over, how a wind carries her, the height of each level, which way is north, what's on a tile, and which wind blows when.

## What's only tested
- On generated maps: that all the roads join up, that there are fords and dead ends, that she's down within the hour, and that full marks are possible. The last is also checked as each map is made.
- How the van follows bends, keeps an early turn for later, and stops at a junction or a dead end.
- The forecast's chances: that each is its field's share of the tried flights, up to 95%, that they spread wider as a report ages, and that she flies the forecast course if the winds hold. That the map shows a chance whole or not at all.
- Where a call's mark is when the report of her wind is out of date, or would take her off the map. That just one is drawn, in the chase or the plan, that neither the van nor a gate hides it, what else may cover it, and that it leaves roads and the route plain.
- The plan's ratings and touchdown times, which fields it lists and in what order, and how the selections move. That Enter keeps the selected route, that it stays kept, and that it doesn't switch to an equally quick one as it's followed.
- The keys, what she says, and what the screen shows: roads, gates, shading, winds, fuel, the calls, the warning, the countdown, the range of landing times, the plan, the route, both tracks, the marks for calls and the result. That includes that it doesn't give away an unreported wind, or which field she's about to pick. Of its colors, the tests only check that no mark on the map is the color of its background, with 16 or 256 of them, and that the route and the lane outside her gate stand out with none.
- That the help fits, with nothing of the map or the panel beside it.

## The code
src/chase.stet ties the rules together, and knows nothing about the screen. src/setting.stet makes up the country and the weather, src/plan.stet weighs up the calls, src/trip.stet finds the van's route, and src/view.stet has the screen and the keys. src/proofs has the lemmas about roads, routes, her drift and her way down.
