# Balloon Chase Crew

This is a game for the terminal. You drive a van along country lanes to meet a hot-air balloon, which travels with the wind and ignores every road. The pilot is low on fuel, and expects you to be at the gate of her field when she lands. You start with 100 points, and lose 8 for each minute that she waits. A chase takes about a minute.

It needs a UTF-8 terminal of at least 80 columns and 24 rows.

## A first chase
Build the game, and start it on map 12. A map's number always gives the same lanes and winds, and without `--map` you get a random one.

    stet build
    tmp/main --map 12

Press Enter to close the help. The van is `[]` and the balloon is `()`, both near the right of the map, and the clock is waiting for your first order. Press `v` to open the plan, and then the down arrow. The panel beside the map now begins like this:

    PLAN           rating
     No call           17
    ►Climb             40
     Descend           26

    FIELD       van lands
    ►A  37%   23:35 17:10
     B  29%   28:05 18:20

So you can expect about 40 points if you ask her to climb, and 17 if you don't call. If she climbs, there's a 37% chance that she lands in field A. She could be down there at 17:10, and the van can't be at its gate before 23:35.

Press Enter to make that call. The clock starts, the route to field A stays lit, and she answers "Will do. I'll be at 900 m in 2:00." Drive along the route with the arrows, and watch where the forecast goes. Press `q` to quit.

## How to play
She drifts with the wind for up to 18 minutes, and then picks the nearest clear field downwind that has a gate. She flies straight to it, whatever the wind does, while the panel counts down to her landing. The chase ends when she's down and the van is at her gate. The result then shows both of your tracks and your score. Every map can be played for full marks, though it may take a retry to learn its winds.

| Key | What it does |
|-|-|
| arrows, or `h` `j` `k` `l` | They drive the van, which follows bends by itself. If you press early, it takes the next turn that way. |
| space | This stops the van. |
| `c`, `d` | They ask her to climb or descend into another wind. |
| `v` | This stops the clock and opens the plan. |
| `p`, `f` | They pause and fast-forward. |
| `n`, `r` | They start a new map or retry this one, before you set off, in a pause or on the result. |
| `?`, `q` | They show the help and quit. |

**The forecast.** The shaded fields are where she may land, and the likelier ones show their chance. The white dots are her course if the reported winds hold. Fords are slow and not every lane goes through, so if she's heading somewhere that you can't reach in time, use the radio.

**The radio.** You have three calls, and each takes effect two minutes later on the game's clock. Until then, ↑ or ↓ marks where she'll be when it does. If she has picked her field by that time, the call is given back. The panel warns "May be too late" when the reported wind says that this will happen, but she still agrees to the call.

**The plan.** Up and down select No call, Climb or Descend, and the map shows the forecast and the mark that you'd get. A choice's rating is the score that you can expect if you head for the right gate. Left and right select one of its likeliest fields, and light the quickest route there. Enter makes the call, if there is one, and keeps that route lit with the time that you'd arrive, though you still have to steer. Escape or `v` closes the plan and changes nothing.

**A change of wind.** The forecast, the mark and the warning go by the reported wind alone. After a change of wind, a call may take effect on another tile or be given back with no warning, and she may pick a field that wasn't shaded.

## What's proved
The compiler proves these for every map and every chase.

- She lands only in the nearest clear field that was downwind when she picked it and has a gate. Roads always lead from the van to that gate, and she touches down exactly when the countdown says.
- You get at most three calls. Each moves her one level exactly two minutes later, unless she has picked a field by then and gives it back. A call that she refuses costs nothing.
- The forecast, the mark, the warning and the plan never use a wind that hasn't been reported. No chance is above 95% until she has picked a field.
- While the report of her wind stays right, a call that has the warning is given back, and any other takes effect on the tile that's marked.
- Looking at the plan changes nothing, and its forecast for a call is the one that you get by making that call.
- The van keeps to the roads, and moves a tile at a time. If you follow a route without delay, you arrive exactly at its time, and no drive is quicker.
- The score comes from the time between her touchdown and your arrival, and a longer wait never scores more.

`stet prove --list-claims` lists every claim. The proofs don't rule out a panic, or show that the search for a map or a route ends. They also rely on a few small functions that are only tested, such as where a field's middle is and how a wind carries her.

## What's only tested
The proofs end at the game's state, so the keys, the pace, what she says and everything on the screen are only tested. That includes showing the countdown, the chances, the route, the mark and the warning, and that the plan shows the same mark and warning as you'd get.

Nothing proves that the forecast is any good, or that there is one. Its chances are only tested, and so are the plan's ratings, its touchdown times and its choice of fields. So is the way that the van follows bends and keeps an early turn.

Tests on generated maps check that all the roads join up, that no river or lane crosses a clear field, and that she's down within the hour. That full marks are possible is tested, and is also checked as each map is dealt.

To check all of this, run `stet prove --thorough` and then `stet test --thorough --scripts`.

## The code
NOTES.md has the rules that must always hold, and the finer rules that this page leaves out.

src/chase.stet ties the rules together, and knows nothing about the screen. src/setting.stet makes up the country and the weather, and src/fairness.stet decides whether they're fit to deal. src/plan.stet weighs up the calls, and src/app.stet has the state around the chase. The lemmas are in src/proofs.

There are two route finders. src/trip.stet is proved, and finds every route that the player drives by. src/routes.stet is faster, and serves the dealing and the result. The tests compare them.

src/view.stet decides which screen is showing and what each key does. src/map_view.stet draws the map in layers, src/instruments.stet has the panel beside it, and src/plan_view.stet and src/result_view.stet have the other two screens. src/looks.stet has the characters and colors of everything on the map.

A module's tests are beside it, and src/screen tests the whole game by subject. Among their helpers, src/crew.tests drives a chase, src/player.tests presses the keys, src/picture.tests reads back what was drawn, and src/sketches.tests makes small countries. test/run.stet plays the built program on a terminal.
