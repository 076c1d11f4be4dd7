# Reviews

Each review is of the code at its commit. Limits, in README.md, lists what's still open.

## 2027-01-08, second review, at 6143d26

Four more bugs, each seen in the built page in Chromium. The code is as it was in the review below, so its bugs stand too. This one looked at the keyboard, the pointer, what a pin does to its neighbors, and large calls. The settings are the defaults, and a slash separates a log's lines.

### Bugs, worst first

**1. Pinning a layout, unchanged, removes the short share before it from the video.**
- Input: `0:00 Ana joins / 0:00 Ben joins / 0:00-1:00 Ana speaks / 0:20-0:25 Ben shares / 1:00 recording ends`. Ben's screen is shown from 0:20 to 0:25. Go to 0:40, and press Pin.
- Right: his screen stays. README.md says that no layout is squeezed in before a pin "unless someone's leaving or the end of its share would cut it short anyway", and this share ends at 0:25.
- Seen: Ana is alone throughout, neither Ben nor his screen is in the export, and nothing is flagged. With a minimum time of 15 s, a share of 14 s goes in the same way. So does a speaker who has the floor from 0:20 until he leaves at 0:25.

**2. Ctrl+Z after typing a cut's time doesn't undo it, and a second Ctrl+Z erases the log.**
- Input: in a new demo, paste `0:00 Ana joins / 0:00 Ben joins / 0:20-0:50 Ana speaks / 0:50-1:20 Ben speaks / 1:30 recording ends`. Go to 0:25, type `1:00` over "To", and press Enter. Press Ctrl+Z, and since the timeline doesn't change, press it again.
- Right: the first press puts the cut back at 0:50, with nothing pinned. The page lists Ctrl+Z as Undo, and the edit was finished.
- Seen: after one press, "To" says 0:50 while the cut is still at 1:00. Clicking elsewhere then moves it back, but leaves both Ana's layout and Ben's pinned. A second press instead makes those same two pins, and empties the log, which is saved. The Undo button brings it back, but not after a reload.

**3. In a round of short introductions, nobody after the sixteenth is ever shown.**
- Input: P1 to P20 join at 0:00, and each speaks for 5 s in turn (`0:00-0:05 P1 speaks` and so on), until `1:40 recording ends`.
- Right: P17 to P20 are on screen when they speak. README.md says that with more than 16 tiles the speakers get seats first, and the minimum time allows a change.
- Seen: one "Grid" of P1 to P16 from 0:00 to 1:40, so the last 20 s show only listeners. The other four aren't in the export, and there are "no problems". With turns of 6 s, the round gets twenty layouts, and P20 has the last.

**4. A log that's dropped on the list of demos isn't added.**
- Input: open Demos, and drop a .txt log on the list's rows.
- Right: it becomes a demo. README.md's first step is to "drop twenty of them on the list under Demos".
- Seen: the browser opens the file in a new tab. Only the dashed strip below the list takes it.

### For the owner to decide

- **"Slides + face" can put a judge in place of the presenter.** With `0:00 Judy joins / 0:00 Ana joins / 0:00-1:00 Ana shares / 0:20-0:21 Judy speaks / 1:00 recording ends`, and Judy a guest, it pins Ana's screen with Judy's face. If nobody speaks, it takes the first of the team to join, whoever is sharing.
- **Chat lines in a log can count as events, unmarked.** `0:10 Ben: Share your screen please` starts Ben's share, and `1:00 Ben: left side is the map` takes him out of the rest of the demo.
- **A 12-hour clock with no AM or PM can turn a demo inside out at one o'clock.** `12:58:00 Ana joins / 12:58:10 Ana speaks / 1:00:10 Ben joins / 1:00:20 Ben speaks` lasts almost 12 hours, with Ben first, and has "no problems". The note under the log does give 0:00 as 1:00:10.
- **A line that's marked can still count.** The misspelled `0:20 Bne speaks` ends Ana's speech if that has no range. With no "recording ends", `30:00 Bne leaves` stretches a demo of 1 minute to 30.
- **A click on the outermost pixel of a trim's handle moves that end,** with no drag. In a demo of 1:30, it moved by 0.5 s.

### Tried, with nothing wrong

- 1,500 generated demos with no pins, checked every second by a separate script. Nobody with the floor, and no newest screen, was left out for longer than the minimum time. No two neighboring layouts only swapped seats. Guests did stay on too long, and the worst cases were those of the review below.
- 250 of them, pasted twice over, and with clock times that cross 6:00, noon, 13:00, 18:00 and midnight, with and without AM or PM. The tracks were the same.
- About 3,000 random clicks, drags, keys and typed times on 74 demos, in wide and narrow windows. Nothing panicked, no pin under a trim changed, and the preview matched the export wherever they were compared. Undoing everything, redoing it and reloading were exact.
- Playing across a trim, times up to 48:00:00, clicking a cut at each zoom, and shortcuts after a button has gone or been disabled.

## 2027-01-08, at 80ad0a2

Four bugs, each seen in the built page in Chromium. The settings are the defaults, and a slash separates a log's lines. **Three join** stands for `0:00 Judy joins / 0:00 Ana joins / 0:00 Ben joins`, with Judy marked as a guest.

### Bugs, worst first

**1. A judge who starts a question just before the slides stop is on screen for the whole presentation.**
- Input: three join, and `0:00-5:00 Ana shares / 0:00-4:57 Ana speaks / 4:57-5:30 Judy speaks / 5:30 recording ends`.
- Right: Ana's screen and face, without Judy until about 4:57. The ticket and README.md say that a guest who's only listening gives up their seat. Limits excepts a few words before a share or the end, but this is a turn of 33 s, at a share's end.
- Seen: "Slides + grid" from 0:00 to 5:00, and the export has Judy in the top small seat for all of it. If she starts at 4:54 or 5:00, she's off until then.

**2. A remark after "sharing stops" makes the line start a share, and nothing is marked.**
- Input: `0:00 Ana joins / 0:10 Ana shares / 0:40 Ana sharing stops (wifi died) / 2:00 recording ends`.
- Right: her screen goes at 0:40. README.md says that "stop" may come after the activity, that any other words are a remark, and that no screen appears outside its share.
- Seen: "no problems", and the export has only her screen from 0:10 to 2:00. The same goes for `share stop - thanks`, `sharing ends for questions` and `sharing stopped!`. Plain `sharing stops`, `sharing stopped (wifi died)` and `stops sharing (wifi died)` all end it.

**3. A guest who speaks once stays on screen for as long as the team then takes short turns.**
- Input: three join, `0:00-0:03 Judy speaks`, twelve turns of 5 s (`0:03-0:08 Ana speaks / 0:08-0:13 Ben speaks` and so on, to 1:03), and `1:03 recording ends`.
- Right: Judy goes at about 0:06. README.md says that a guest who has finished speaking gives up their seat once their layout has had the minimum time.
- Seen: one "Grid" with Judy, from 0:00 to 1:03. With a minimum time of 15 s, ordinary turns do it: after `0:00-0:05 Judy speaks`, fifteen turns of 12 s kept her on until 3:05.

**4. "Change it to" swaps the screen that's being presented for an older one.**
- Input: `0:00 Ana joins / 0:00 Ben joins / 0:00 Ana shares / 0:30 Ben shares / 1:00 recording ends`. At 0:45, where the layout is Ben's screen alone, choose "Slides + face".
- Right: Ben's screen and a face. README.md says that of several screens, the one whose line began last is shown, and only the shape was changed.
- Seen: Ana's screen and face are pinned from 0:30 to 1:00, and Ben's screen is gone from the demo. With `0:30-1:00 Ana speaks` too, "Slides only" does the same.

### For the owner to decide

README.md allows each of these, but each could spoil a video. The first three work against the ticket on guests.

- **A host's "go ahead" can take the frame from the team for minutes.** Three join, and `1:57-2:00 Judy speaks / 2:00-3:00 Ana shares / 2:00-3:00 Ana speaks / 3:00 recording ends`. Judy is alone from 0:00 to 2:00, as "One person has the floor for a good while". Likewise, a closing "thanks" of 3 s put her beside Ana for a whole talk of 3 minutes.
- **A lone presenter's brief dropout shows the silent guests for the minimum time.** Ana was presenting, and was away from 0:20 to 0:20.5. A judge and a bot had the frame until 0:26, as "Nobody has the floor, so everyone is shown", while Ana was back and speaking.
- **A silent guest can stand in beside the team.** With only Ana and Judy there, and "Slides + face" pinned from the start of Ana's share at 0:03, the first 3 s are a "Spotlight" on Ana with Judy.
- **`14:02` among clock times shows someone before they join.** `14:00:00 recording starts / 14:00:00 Ana joins / 14:02 Ben joins / 14:05:00 recording ends` has Ben from 0:00, and "no problems".
- **A reconnection ends a share that has no range.** After `0:00 Ana shares / 0:10 Ana leaves / 0:10 Ana joins`, the slides never return, and nothing is marked.
- **A paused recording keeps its gap,** with no note. If the video skips the pause, every later layout is late.
- **A pin's first frames can change,** though SPEC.md says "exactly as they were". Where two pins touch, the Glide slider changes the second one's start. Trimming out what's between two pins puts a glide there too.
- **Smaller ones:** `Ben and Cy join` makes one person, unmarked. A gap of 0.2 s between two pinned screens flashes a face. A bot that stays on after the team has the frame to itself until the recording ends.

### Tried, with nothing wrong

- The exports of 800 generated demos with guests, dropouts, shares, pins and trims, checked every half second by a separate script. Nobody appeared while away, no settled tiles overlapped, no trimmed time was kept, pins had their people, and no unpinned frame was empty while anyone was there.
- Splitting, joining and moving cuts beside a trim; "Clear all"; changing a name's capitals; replacing a log and undoing that; deleting a demo and bringing it back; a reload; marks from two tabs; and shortcut keys behind a dialog.
- Files with a byte order mark and CRLF, in UTF-16, empty, cut short and added twice, and the page's own CSV as a log.
- Twenty logs of 300 KB, which overfill the browser's storage. The page says that it couldn't save, and a reload loses only what didn't fit.
- Size: with 310 people over 3 hours, an edit took about 1 s. With a log of 980 KB, it took 7 to 12 s.
