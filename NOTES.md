# Notes

## Rules that must always hold
1. She lands in the nearest clear field downwind that has a gate, and never in crops, woods, water or among livestock.
2. I can always drive to her: every gate is on a lane that joins the one I start on.
3. The forecast, the plan and the warning that a call may be too late know no more than I do. They use only winds that have already been reported.
4. I get three radio calls, and one that she refuses costs nothing. Any other is spent once and moves her one level exactly two minutes later, or else never takes effect and is given back as she picks her field. One that's given back never buys a fourth, or changes where or when she lands.
5. The van keeps to lanes and fords, and never jumps.
6. I'm scored on the time from her touchdown until the van is at her gate, and a longer wait never scores more.
7. She touches down exactly when the countdown said that she would.
8. Looking at the plan never changes the chase, and a call's mark changes nothing else: not her flight, the forecast, the ratings or the score.
9. The forecast, the mark and the warning that the plan shows for a call are exactly those that I get by making that call then.
10. Following the lit route without delay gets the van there at exactly the time shown, and no drive is quicker.
11. Before the result, the map never has more than one call's mark, and has none once she has picked her field. Neither the van nor a gate hides it.
12. I never see 100% before she has picked a field, and I never see part of a chance.

## Other rules

### The map and the van
- Full marks need only be possible for a crew that knows the winds. A map is dealt if such a crew could be at her gate with 1:55 in hand, by the plan's clock. Changing that margin changes which map a number deals.
- Only grass is clear, and not every grass field has a gate. The van starts at the gate of the field that she takes off from.
- A tile is 250 m. The van takes 30 seconds for a tile of lane, and two minutes for a ford. It stops at a dead end, and at a T-junction if no turn has been chosen.
- A key toward a road beside the van sets the way that it leaves its tile. Any other key is kept for the next turn that way, and a parked van ignores it. The van keeps one such turn, until it's taken, another key is pressed or the lane bends the opposite way.
- Once she has picked a field, the van stops at its gate and stays there. Having passed that gate earlier counts for nothing.

### Her flight
- There are four levels, from 300 m to 1,200 m, and she starts at 600 m. The winds change every three minutes.
- She reports the wind at her level every two minutes, and on reaching a new level. All four levels are reported at launch and every eight minutes. Reports stop once she has picked a field.
- She picks her field before 18:00 only if drifting on would take her off the map or leave no suitable field downwind. She chooses by the wind that last carried her, even if a new wind has just reached her, and never changes her mind.
- A field is downwind if its middle is within 45° of the wind, and "nearest" is measured to that middle. Of two fields that are equally near, she takes the one that the map lists first.
- She flies to the field's middle at about 16 km/h. The countdown, as in "LANDING in 15:45", shows whether or not the van is at her gate, and ends at 0:05.

### Calls
- She refuses a call if none is left, while another is still to take effect, if it would take her above or below the four levels, from 16:00 on, and once she has picked a field.
- If she picks her field before a call is due, or just as it's due, the call is given back then, and the result doesn't count it. She says so, unless the van is at her gate. A call that was due earlier stays spent, even if its new wind is what stopped her.
- A call's mark is on the tile that the latest report of her wind would carry her to, or the nearest one at the edge if that's off the map. It stays even if there's no forecast, or the forecast has her picking a field first, so it isn't always on the dots. The panel's line for the call begins with the same arrow.
- The mark is the right-hand character of its tile, and is lit where it's on the route. On a gate's tile, the left-hand one is the gate's pointer. On the van's, it's the way that the van points, or `[` if it's parked, and both go over the balloon. Only the balloon, or a field's chance or letter, may cover the mark.
- "May be too late" goes under the call's line, and doesn't move the mark. The map's edge and a lack of fields both count toward it.

### The forecast
- The forecast allows for a call as soon as it's made. It trusts a report less as it ages, and so tries winds a little to either side of it. If the reported winds lead to no field, the white dots follow a nearby guess that does. If none does, the panel says that there's no forecast.
- A field's chance is its share of the tried flights that reach a field, rounded down. Any above 95% reads 95%, so the chances needn't add up to 100%.
- The map gives a field's chance if it's 15% or more. While the balloon would hide any of it, it's left out, and what's under it shows. The plan's list still has it.
- While she drifts, the panel says "Lands in 18-23 min": from the earliest touchdown that the forecast tries, rounded down, to the latest, rounded up. It gives one number if they're equal.

### The plan and the route
- The plan opens at any time before the result, on No call. A call that she'd refuse says "Can't call", and is skipped. A choice with no forecast says so, and has no rating, fields or route, but can still be made.
- The plan lists a choice's six likeliest fields, and letters them on the map. Equal chances go by the van's earlier time, and then by the map's order. Once she has picked a field, that's the only row, at 100%, with her exact touchdown.
- The van's time in a row allows for fords and for the time left on its present tile, and is "here" if it's at that gate. Hers is the earliest that the forecast tries in that field.
- A choice's rating is the mean, rounded down, of what I'd score by driving the quickest way to the gate of each tried flight that reaches a field, listed or not.
- Each change of choice selects field A again, and neither selection wraps round. The plan lights only the selected route, and not one that I kept earlier.
- No call shows the mark of a call that's still to take effect. The warning goes under the three choices, for the call whose mark is showing, even if that choice has no forecast.
- Enter makes a call just as `c` or `d` would, and on No call it leaves the clock as it was. Only the arrows, `h` `j` `k` `l`, Enter, Escape, `v`, `?` and `q` work in the plan.
- A kept route is always a quickest way from where the van now is, and doesn't switch to an equally quick one while I follow it. It never stops the van. The panel says "Van there by 20:05", except while the van is at that gate.
- The route keeps to its gate until I keep another, so Enter on a choice with no forecast leaves it alone. Once she picks her field, it leads to her gate instead. There's none until I keep one, on the result, or after a retry or a new map.

### The clock, the help and the result
- The clock moves five seconds at a tick. It stops for the help, and while the window is too small. Any order ends a pause.
- The help fits whole in any window that the game accepts, and nothing of the map or the panel shows beside it.
- Part of a point is rounded against the player, and the score stops at 0. There's no time limit.
- The result marks her track with ↑ or ↓, as a tile's right-hand character, where each call took effect. Only the balloon, the van or a later mark may cover one.
- Nothing is saved between runs.
