# Notes

## Open questions about the spec
- **How wide is "downwind"?** The spec doesn't say. Here a field is downwind if its middle is within 45° of the wind that is carrying her, and "nearest" is measured to that middle.
- **What if there would be no such field?** She never lets that happen. If drifting on would take her off the map, or leave no suitable field downwind, she picks her field there and then, with fuel to spare. Her field is then downwind by the wind that last carried her, so if a new wind is what stopped her, the field can be across that wind or, rarely, upwind.
- **Should she go with the wind all the way down?** The spec's balloon travels with the wind, but once she has picked a field she flies straight to it, whatever the wind does. That takes over five minutes in about two chases in five, with the fuel gauge empty, and in about one in ten she sets off more than 45° from the wind that's then blowing. The alternative is to drift until she's close to a field, which would leave the van less time to get there.
- **Should full marks be possible without knowing the weather?** A map is dealt if a crew that knew the winds in advance could be at her gate with a minute in hand. Following the forecast may not be enough. The alternative is to deal only maps where it is.

## Rules that must always hold
1. She lands in the nearest clear field downwind that has a gate, and never in crops, woods, water or among livestock.
2. I can always drive to her: every gate is on a lane that joins the one I start on.
3. The forecast knows no more than I do. It uses only winds that have already been reported.
4. I get three radio calls. Each is spent once, and moves her one level exactly two minutes later, unless it's given back. A call that is refused costs nothing.
5. The van keeps to lanes and fords, and never jumps.
6. I'm scored on the time from her touchdown until the van is at her gate, and a longer wait never scores more.
7. Once she has picked a field, every call that shows as spent took effect, exactly two minutes after I made it, and no call that took effect is given back.
8. A call that's given back never buys a fourth, or changes where or when she lands.

## Other rules
- She picks her field after 18 minutes, and then flies straight to its middle at about 16 km/h, whatever the wind does. Of two fields that are equally near, she takes the one that the map lists first.
- Only grass is clear, and not every grass field has a gate.
- There are four levels, from 300 m to 1,200 m, and she starts at 600 m. The winds change every three minutes.
- She reports the wind at her level every two minutes, and on reaching a new level. All four levels are reported at launch and every eight minutes. Reports stop once she has picked a field.
- She refuses a call while another is still to take effect, if it would take her above or below the four levels, or if it couldn't take effect before she picks her field at 18 minutes. She refuses every call once she has picked a field.
- If she picks her field before a call is due, or just as it's due, the call is given back then, and the result doesn't count it. She says so, unless the van is at her gate. A call that was due earlier stays spent, even if its new wind is what stopped her.
- The forecast allows for a call as soon as it's made. It trusts a report less as it ages, and so tries winds a little to either side of it. If the reported winds lead to no field, the white dots follow the nearest of those that does. If none does, the panel says that there's no forecast.
- The van starts at the gate of the field that she takes off from.
- A tile is 250 m. The van takes 30 seconds for a tile of lane, and two minutes for a ford. It stops at a dead end, and at a T-junction if no turn has been chosen.
- A key toward a road beside the van sets the way that it leaves its tile. Any other key is kept for the next turn that way, and a parked van ignores it. The van keeps one such turn, until it's taken, another key is pressed or the lane bends the opposite way.
- Once she has picked a field, the van stops at its gate and stays there. Having passed that gate earlier counts for nothing.
- Part of a point is rounded against the player, and the score stops at 0. There's no time limit.
- The clock waits for the first order. It also stops for the help, and while the window is too small. Any order ends a pause.
- The help fits whole in any window that the game accepts, and nothing of the map or the panel shows beside it.
- Nothing is saved between runs.
