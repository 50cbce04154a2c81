# Reviews

## 2027-01-09, of c60b5e2

I played the built page in Chromium, on a software GPU, by mouse, keys and emulated touch. I tried odd addresses (negative, 64-bit, too large, repeated and badly escaped countries), letting go of a press under a pause or a dialog, a held Enter, cut-short and full storage, a night and a second morning, and windows from 320 to 1920 pixels wide. Outside the page I ran 36 worlds for three days each under random overlapping touches, and tapped woods and ponds all through the evening. Nothing panicked, no glider got back above the lid, and `test/counts.sh` gives the README's counts. I found three bugs, none of which breaks a proved rule.

### Bugs

1. **On a small phone held sideways, a tap on a field can throw the flight away.**
   - Input: a touch screen and a window of 667 by 331. Open `/?country=11`, wait 10 s, and tap (232, 287), on the near bank of the pond just ahead of the glider.
   - Right: the pond is nudged and the flight goes on, since the README says to tap a field a little ahead of the glider.
   - Seen: a new morning began in another country. The panel takes two rows there, so Try again and New morning reach over the nearest third of those fields. The height and distance lie across the pools, and can hardly be read.
   - On a touch screen the panel has two rows at widths up to 690, and from 995 to 1040, which takes in a tablet's 1024. On the tablet only the figures lie over the fields.

2. **An evening plume that's rising at dusk is cut short in time.**
   - Input: in `/?country=69`, tap the wood of the ticket's case 2 a second before dusk, when it's 62 m ahead.
   - Right: it rises for 11 seconds. The ticket says "in the usual 11 seconds", and both it and the README say that a plume finishes as it began.
   - Seen: it's over in 7.95 s. Tapped at 19:50 it takes 8.6 s, and at 19:30, as in case 2, 10.7 s. It still gives its heat, only faster, and the win is already decided by then.

3. **A tap on a field that's still rising can start a second plume.**
   - Input: in `/?country=69` at 17:00, tap the pond 92 m ahead. Tap it again 10.7 s later, lifting at once each time.
   - Right: nothing more happens, since "a field that's already rising ignores a nudge".
   - Seen: a second full plume begins as the first ends, and draws on the pond's soil again. A second tap at 10.9 s does the same, and one at 10.5 s is ignored.

### For the owner to decide

- **On a cloudy evening, most misty fields have no full plume, and many have none at all.** The README names this gap, and the ticket asks for 300 degrees in every weather. In `/?country=101&weather=cloudy` at 18:00, the pond 211 m ahead has a thin mist, and a tap gives 0 degrees. In countries 101 to 112, left alone and looked at every half hour of the evening, 63% of the woods and ponds that weren't rising held less than 300 degrees, and 44% less than 30. A player who trusts the mist can lose the day in its last hours. Should those fields be given the heat, or should an empty one have no mist?
- **It also happens on fair days with no recent plume,** which the README doesn't list, though rarely and by little. In `/?country=136` at 19:30, the wood 52 m ahead hasn't risen since the throw, and gives about 292.

### Not seen

- A phone's browser that shows its address bar can make the window wider than 2.4 times its height, which is all that the air's cells cover. I couldn't emulate that, so it's worth a look on a real phone held sideways.
