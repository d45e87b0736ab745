# Notes

## Open questions about the spec
- **How wide is "downwind"?** The spec doesn't say. Here a field is downwind if its middle is within 45° of the wind that is carrying her, and "nearest" is measured to that middle.
- **What if there would be no such field?** She never lets that happen. If drifting on would take her off the map, or leave no suitable field downwind, she picks her field there and then, with fuel to spare. A radio call that hasn't taken effect by then lapses, and stays spent.

## Rules that must always hold
1. She lands in the nearest clear field downwind that has a gate, and never in crops, woods, water or among livestock.
2. I can always drive to her: every gate is on a lane that joins the one I start on.
3. The forecast knows no more than I do. It uses only winds that have already been reported.
4. I get three radio calls. Each is spent once, and moves her one level exactly two minutes later. A call that is refused costs nothing.
5. The van keeps to lanes and fords, and never jumps.
6. I'm scored on the time from her touchdown until the van is at her gate, and a longer wait never scores more.
