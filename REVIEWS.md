# Reviews

## 2027-01-07, at 9abcd7d
I found no bug.

### What I tried
- 1,200 whole chases through the screen, with random keys, calls and help, and about 16,000 plans. There was no panic or second mark. Closing the plan always put the screen back, Enter always brought the plan's mark and time, and a route's time held as it was followed.
- A climb every 25 seconds on 1,000 maps, comparing each mark with where the call took effect. On 3,000 maps, every climb whose reported wind would take her off the map.
- 4,000 maps played with known winds. Each gave full marks, and none had a ford drawn the wrong way or a river or lane across a field with a gate.
- On a real terminal: several keys at once, a held key, Enter on the help over the plan, keys in a window that's too small, Ctrl-Z and back, no colors, map 4294967295, and a pipe in place of the terminal.

### For the owner to decide
The ticket or NOTES.md allows each of these, but they could mislead a player. The van stays parked in the examples.

1. **Should a call's mark show beside whatever covers it?** At 0:00 it's hidden on a quarter of maps (991 of 4,000): 662 by the parked van, and 329 by a gate. On map 0, press `c`, or select Climb in the plan. The panel says "↑ To 900 m in 2:00" once the call is made, but the map has no ↑. Over the whole flight, 4% of climbs (1,661 of 38,845) had no mark to see at any time in their two minutes.
2. **Is a mark that goes by the reported wind close enough?** This is the open question in NOTES.md. The first mark was on the wrong tile for 24% of climbs. On map 0, `c` at 3:20 marks (7, 5), and the call takes effect on (6, 4). For 2%, one of the two tiles was on the river and the other on a bank, but they were never on opposite banks.
3. **Should the mark warn that its call is likely to be given back?** If the reported wind would take her off the map first, there's an ordinary mark at the edge. Of 707 such climbs, 639 were given back. On map 1191, `c` at 10:25 marks (17, 0), and never takes effect.
4. **Should the forecast allow for a sudden change of wind?** On 4 of 1,000 maps with no calls, the field that she picked wasn't shaded five seconds before. Map 499 (she picks at 15:05) shaded only other fields, and map 306 (12:05) had no forecast.

## 2027-01-07, at a56019f
I found no bug. This second review looked where the first didn't.

### What I tried
- All 100,000 maps that `n` can deal, each flown to touchdown with no calls. None panicked or took over 35 ms to make. All had joined roads and a forecast at 0:00, and she was always down by 36:25.
- Steering, against a separate model of the rules in NOTES.md: 1,500 chases and about 900,000 keys, often several in a tick. They never differed.
- The score and the result. On 4,000 maps, the plan's rating once she had picked was the score that its route gave. On 20,000, "Best route" was never longer than another way to her gate. The panel, the plan and the result still fit after a wait of nearly two hours.
- The same chase twice on 30 maps, with a retry between and the window too small for a while. Each gave the same result, and the keys for driving, calls and the plan did nothing on it.
- About 143,000 forecasts on 4,000 maps with no calls, against where and when she landed.
- On a real terminal: SIGTERM, SIGHUP, SIGINT and SIGQUIT in the plan, closing the terminal, SIGSTOP, windows from 0 by 0 to 1,000 by 300, other values of TERM and LANG, a paste, `r` and `n` behind the help and the plan, holding `f`, `p`, `v` or `n`, bad options, and three game hours of fast-forward.

### For the owner to decide
Neither breaks a rule, but each could mislead a player. The van stays parked in the examples, with no calls.

1. **Should the forecast say 100% before she has picked?** It was wrong in 3.7% of the forecasts that said so (559 of 15,109), on 137 of 4,000 maps. On map 76 at 10:00, one field east of the river has 100%, and the panel says "Lands in 11-14 min". She's down three minutes later, west of the river, in a field that wasn't shaded. The plan gives the same "100%" for a field that she has really picked. Of all forecasts, 5% didn't shade her field, and for 5% her touchdown was outside the "Lands in" range.
2. **Should the balloon hide just part of a field's chance?** What's left reads as another number, on what is the likeliest field. On map 23 at 16:45, 70% shows as `()0%`, and on map 35 at 17:25, 96% shows as `()6%`. It happened on 6 of 300 maps, each time after 16:00.
