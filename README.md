# Balloon Chase Crew

Race a van along country lanes to meet a hot-air balloon that travels with the wind and ignores every road. The pilot is low on fuel, and will land in the nearest clear field downwind that has a gate. Be at that gate when she does. You start with 100 points, and lose 8 for each minute that she waits.

    stet build
    tmp/main             # a random map
    tmp/main --map 12    # the same lanes and winds every time

It needs a UTF-8 terminal of at least 80 by 24. A chase takes under a minute.

| Key | What it does |
|-|-|
| arrows, or `h` `j` `k` `l` | Drive. The van follows bends by itself. Press early, and it takes the next turn that way |
| space | Stop |
| `c`, `d` | Ask her to climb or descend into another wind. You have three calls, and each takes effect two game minutes later |
| `p`, `f` | Pause, fast-forward |
| `n`, `r` | New map, or retry this one, whenever the clock is stopped |
| `?`, `q` | Help, quit |

Shaded fields are where she may land, and white dots are her course if the reported winds hold. They won't. If the forecast is somewhere that you can't reach in time, use the radio. Every map can be played for full marks.

## What's proved
- She only lands in the middle of a clear field that has a gate, and no such field was nearer and downwind when she picked it. Downwind is by the wind that last carried her, and she never changes her mind.
- When she drifts, it's with the real wind at her height. She has picked a field by the time that the fuel gauge is empty.
- The forecast depends on the reports, the calls, the map, the time and her position, and never on the real weather. Each report is a wind that has really blown at that height.
- There are at most three calls. Each moves her one level from exactly two minutes later, unless she has picked a field by then. A call that the rules allow is never refused, and one that's refused costs nothing.
- The van moves a tile at a time, and only onto a lane or a ford.
- The clock runs until she's down and the van is at her gate. Only no wait at all scores 100, and a longer wait never scores more.

The proofs don't rule out a panic.

## What's only tested
- On generated maps: that every gate can be driven to, that she does get down, and that full marks are possible. The last is also checked as each map is made.
- The van's steering and speed, when reports arrive, and where the forecast puts its shading.
- Working out the wait from the clock, the keys, and all that's on the screen, including that the forecast shown is the current one.

## The code
src/chase.stet ties the rules together, and knows nothing about the screen. src/setting.stet makes up the country and the weather, and src/view.stet has the screen and the keys.
