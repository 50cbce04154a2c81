# Reviews

## 2027-01-09, of c60b5e2

I played the built page in Chromium, on a software GPU, by mouse, keys and emulated touch. I tried odd addresses (negative, 64-bit, too large, repeated and badly escaped countries), letting go of a press under a pause or a dialog, a held Enter, cut-short and full storage, a night and a second morning, and windows from 320 to 1920 pixels wide. Outside the page I ran 36 worlds for three days each under random overlapping touches, and tapped woods and ponds all through the evening. Nothing panicked, no glider got back above the lid, and `test/counts.sh` gives the README's counts. I found three bugs, none of which breaks a proved rule.

### Bugs

1. **On a small phone held sideways, a tap on a field can throw the flight away.**
   - Input: a touch screen and a window of 667 by 331. Open `/?country=11`, wait 10 s, and tap (232, 287), on the near bank of the pond just ahead of the glider.
   - Right: the pond is nudged and the flight goes on, since the README says to tap a field a little ahead of the glider.
   - Seen: a new morning began in another country. The panel takes two rows there, so Try again and New morning reach over the nearest third of those fields. The height and distance lie across the pools, and can hardly be read.
   - On a touch screen the panel has two rows at widths up to 690, and from 995 to 1040, which takes in a tablet's 1024. On the tablet only the figures lie over the fields.

2. **An evening plume that's rising at dusk is cut short in time.**
   - Input: in `/?country=69`, tap the wood of the ticket's case 2 a second before dusk, when it's 62 m ahead.
   - Right: it rises for 11 seconds. The ticket says "in the usual 11 seconds", and both it and the README say that a plume finishes as it began.
   - Seen: it's over in 7.95 s. Tapped at 19:50 it takes 8.6 s, and at 19:30, as in case 2, 10.7 s. It still gives its heat, only faster, and the win is already decided by then.

3. **A tap on a field that's still rising can start a second plume.**
   - Input: in `/?country=69` at 17:00, tap the pond 92 m ahead. Tap it again 10.7 s later, lifting at once each time.
   - Right: nothing more happens, since "a field that's already rising ignores a nudge".
   - Seen: a second full plume begins as the first ends, and draws on the pond's soil again. A second tap at 10.9 s does the same, and one at 10.5 s is ignored.

### For the owner to decide

- **On a cloudy evening, most misty fields have no full plume, and many have none at all.** The README names this gap, and the ticket asks for 300 degrees in every weather. In `/?country=101&weather=cloudy` at 18:00, the pond 211 m ahead has a thin mist, and a tap gives 0 degrees. In countries 101 to 112, left alone and looked at every half hour of the evening, 63% of the woods and ponds that weren't rising held less than 300 degrees, and 44% less than 30. A player who trusts the mist can lose the day in its last hours. Should those fields be given the heat, or should an empty one have no mist?
- **It also happens on fair days with no recent plume,** which the README doesn't list, though rarely and by little. In `/?country=136` at 19:30, the wood 52 m ahead hasn't risen since the throw, and gives about 292.

### Not seen

- A phone's browser that shows its address bar can make the window wider than 2.4 times its height, which is all that the air's cells cover. I couldn't emulate that, so it's worth a look on a real phone held sideways.

## 2027-01-09, of cd65655

This one looks where the last didn't: at long play, the messages, and what a browser can do to the page. In Chromium, on a software GPU, I ran one page for over eight days and through 100 new mornings, and its script's memory stayed near 4 MB. I tried a crashed GPU process, no WebGPU, blocked storage, leaving and coming back, drags that end on a button or outside the window, Caps Lock and modifier keys, and keys and Tab inside the dialogs. Outside the page, the helper played 60 worlds for five days each, and 100 fair countries were played to their second dusk by taps alone. Nothing panicked, and I saw no proved rule broken. I found three small bugs, all in the messages. The code hasn't changed, so the last review's findings still stand.

### Bugs

1. **On a phone, a message can hide the glider, the clouds or part of the choice of weather.**
   - Input: a touch screen and a window of 844 by 340. Open `/?country=6`, turn Watch on at once, and wait for dusk.
   - Right: the glider stays in sight, since its flight goes on, and an unaided one is still setting records.
   - Seen: "Dusk, and still aloft!" lies right over the glider, and stays for 12 seconds unless it's closed. The glider is behind it all that time, as it goes from 210 m to 170 m.
   - The landing's message in `/?country=11` gets in the way too. At 390 by 664 it covers the clouds, all but their lower edges. With Weather open, it covers the name "Fair" at 844 by 340, the heading and the Close button at 375 by 553, and fair's records and the name "Cloudy" at 320 by 454.

2. **Opening the choice of weather hides the newer message, and keeps the older.**
   - Input: leave `/?country=69` alone until it lands, just after dusk, and press W while both messages are up.
   - Right: "At rest at last…" stays, with its Try again. `style.css` says that it's the latest that stays beside the choice.
   - Seen: that one vanishes, and "Dusk, and still aloft!" is left, though the glider is down.

3. **The message at dusk offers a key that does nothing.**
   - Input: open `/?country=6`, press H at once, and wait for dusk.
   - Right: it names no key, since it has no button for one to reach.
   - Seen: it shows a key cap, "F8". Pressing F8 does nothing, and nor does Enter after it. The cap doesn't show if only the mouse or a finger has been used.

### For the owner to decide

- **A glider can be kept aloft from morning to dusk, unaided, and get no win and no star.** That happens if it was thrown the day before and has lasted the night. The README's proved rule says so, since only a throw in that day's first hour wins. But the help says only to "keep one paper glider aloft from morning to dusk", and that a weather "gets a star when you reach dusk".
  - In `/?country=29`, at 1000 by 600, I left the day alone for 150 s, and then clicked a pool whenever the rings showed, 25 times in all. The second glider, thrown at 10:50, flew through the night and all of the next day. Dusk came with no message, and Weather showed "Longest 7 min 54 s · Farthest 4.98 km" with no star.
  - It isn't rare. The same way of playing did it in 18 of countries 1 to 100. Nothing tells the player that this glider can't win, or that letting it fall at night would bring one that can. Should a whole day aloft win, whenever the glider was thrown?

### Not seen

- A real GPU or phone, any browser but Chromium, and a screen reader.
