# Team Demo Layout Editor

This web page is for organizers who have a pile of recorded remote demos to tidy up. You paste a log of who joined, spoke and shared a screen, and it proposes a calm track of video layouts, from a single face to a grid beside slides. You override the ones that you disagree with, and export each tile's rectangle over time, for another program to make the video from.

It has no server and never sees the video, so the faces in its preview are drawings. It's written in Stet, whose pages are experimental, and has been tried only in Chromium.

## Try it

1. Start the page with this command, and open the address that it prints.

       stet run --watch

2. Press Demos and then "New demo". Type `Hello` as its title, and paste this into the log.

       0:00 Ana joins
       0:00 Ben joins
       0:00-0:30 Ana speaks
       0:12-0:13 Ben speaks
       0:30-1:10 Ben shares
       0:30-1:10 Ben speaks
       1:30 recording ends

3. These layouts appear on the timeline, where you can play or scrub them. Ben's one second at 0:12 is ignored as an interjection.

       0:00–0:30 Single face: Ana
       0:30–1:10 Slides + face: Ben’s screen, Ben
       1:10–1:30 Side by side: Ana, Ben

4. To show both of them from the start, leave the playhead in the first layout, and choose "Side by side" under "Change it to". That pins the layout, so it stays when the log or the settings change.

5. Press Export, choose CSV, and press Download. The file begins with these rows, in which Ana holds the left seat for 30 s and then fades out.

       demo,person,kind,from_ms,to_ms,easing,layer,x,y,width,height,opacity,end_x,end_y,end_width,end_height,end_opacity
       Hello,Ana,face,0,30000,hold,0,23,279,928,522,100,23,279,928,522,100
       Hello,Ana,face,30000,30800,smoothstep,0,23,279,928,522,100,23,279,928,522,0

You can also mark judges as [guests](#guests), who make way for the team, and [trim](#trims) the waiting out. To add many logs at once, drop their files on the dashed strip under Demos.

## What is proved, and what is only tested

SPEC.md's four rules are proved for any log, settings, pins, trims and guests. Their times are those of the finished video, which leaves out whatever is trimmed. The claims are in the files that are named, in site/src/rules.

1. **Nobody appears before joining or after leaving, and no screen appears outside its share.** That holds in pins and glides, and in the export (presence.stet, log.stet, motion.stet, output.stet).
2. **Settled tiles never overlap,** in the export too (motion.stet, output.stet). Each seat is 16:9 and inside the frame (seats.stet), and no layout has the same face or screen twice (layout.stet).
3. **An automatic layout is never empty, and lasts the minimum time unless someone in it leaves or its share ends** (track.stet, finished.stet). Its glides count toward that time.
4. **Rebuilding leaves each pin with the same times, tiles and seats,** less whatever is trimmed, though a name's capitals follow the log (track.stet, finished.stet, layout.stet).

More is proved, such as that the frame is never black outside the pins while anyone is in the call, that a guest stays near their own turns, and that trims take out just their own time. In [The rules](#the-rules), each proved rule begins in bold and names the files with its claims. The rest are only tested, many of them on generated demos.

The proofs leave these gaps, and the [known bugs](#limits) are all outside them.

- What a line of the log means is only tested: its name, its verb, and its time, apart from the plain forms 1:05 and 14:01:05 (timecode.stet). So is the order of lines with the same time. If a line is misread, the rules hold for that wrong reading.
- The choice of layouts is only tested, including which screen is shown, that whoever has the floor is shown, and how early a few last words change a layout.
- The page itself is only tested: its controls, its preview, playing, saving, Undo and deleting a demo. So is that the page and the export use the demo's own pins, guests and sliders.
- The JSON's field names, and the text of the CSV and the edit list, are only tested. A checksum notices any change to the exports of 200 generated demos with no guests, but it doesn't say that they're right.
- Nothing proves that the code never panics, or that it always ends. It checks at run time that saved pins don't overlap and saved trims don't touch, and checks any index or range that the compiler couldn't prove.

This command runs the proofs and then the tests.

    stet prove --thorough && stet test --thorough

## The rules

### The log

Each line has a time or a range, a name and a verb, and any other words after the verb are a remark. A line that makes no sense is marked, and the rest still count. "How to write it" on the page shows the other forms, and the fine points of [words for stopping](#words-for-stopping) and [clock times](#clock-times) come later.

- **No line is skipped as the log is first read.** Each is blank, a comment, an event or a problem (log_entries.stet). It's only tested that good lines aren't taken for problems, and that every problem reaches the page. An event that's outside the recording, or ends just as it begins, is left out and isn't marked.
- Names that differ only in their capitals are one person, who's spelled as in their first line, in pins too.
- **Whoever joins is in the call until they leave or the recording ends** (log.stet). The recording's end counts as everyone leaving. If it's started again, the demo runs from the first start to the last end, or to the end of the log if no end follows.
- **Speech or a share with a range counts for all of that range,** while its person is in the call, and until their own "stops" line (log.stet). So it resumes after a dropout. Leaving ends one that has no range, and a "joins" range. It's only tested that those with no range get all of their time, and that speech gets no more than its own.
- Speech with no range and no stop lasts until the next "speaks" line with no range. Someone else's line doesn't end it if their next line about speaking is a "stops speaking", less than "Ignore speech under" later. Leaving doesn't count as that stop.
- **An interjection with a range or a stop of its own never cuts short anyone else's speech.** That's proved of the step that finds where each line's speech ends (log.stet).
- Lines with the same time count in the order in which they're written, except in a reconnection. If someone joins while they're already in the call, and a later line has them leave at that time, the leave counts as if it came just before the join. The same goes for someone who shares while they're already sharing, and stops at that time.
  - Each start moves one end. A range is over at its last time, so a start at just that time is a new one.
  - The leave still ends speech or a share that has no range. Whether someone is "already sharing" goes by the order as it's written, so a new connection can join and share before the old one stops and leaves.

### Automatic layouts

The sliders under the timeline set the minimum time (6 s at first), the length under which speech is an interjection (2 s), and how long tiles glide (0.8 s). The track is rebuilt around the pins after every change, so there's no button for that.

- **The track has no holes.** Each moment is automatic, pinned, a time when nobody is in the call, or a short gap beside a pin (track.stet).
- **Interjections make no difference to the layouts that are proposed** (director.stet), and a line that reaches "Ignore speech under" never counts as one (turns.stet). Adding up a run of short phrases, and that the final track is the same too, are only tested. An interjection's line can still change how the log is read: it may lengthen the recording, end its own speaker's speech or, if it has no stop, end someone else's.
- A speaker keeps the floor through a pause of under 8 s.
- Of several shared screens, the one whose line began last is shown, so sharing again takes the frame back. A share that resumes keeps the place of its line.
- If a share starts too soon after a change, the minimum time wins, and the slides wait.
- A latecomer is someone, guest or not, who begins speaking less than the minimum time before a share's start or end, or the demo's end. They're brought on for just the last minimum time, so they change the long layout before it at most that early, and the slides don't wait for them.
  - The layout before may be too short to give up that time. At a share's end or the demo's, it has its minimum time first. At a share's start, one layout covers both, and lasts less than twice the minimum time.
  - If they join or leave so near a share's start that showing them would delay it, they aren't brought on before it.
- If there are more than 16 tiles to show, the screen and the speakers get seats first.
- **People get back the seats that they had** the last time that the frame was divided in the same way, unless they move into or out of the large one (seating.stet, track.stet). That they stay near their old places otherwise is only tested.
- Each automatic layout has an explanation, which is about all of it in the finished video, whichever piece is selected. **It never says "briefly" of a turn that fills 20 s of the layout, or that everyone, the others or the team are shown if one of them has no seat** (explanations.stet). "Everyone" and "the others" include any guest who's in the call for some of it.

### Glides

- **A change glides just when these two rules say so** (motion_rules.stet). The path that a tile takes is only tested.
  - The layouts on both sides must each have a tile with a picture for the whole glide. Otherwise it's a plain cut, as it is from or to an empty frame.
  - A glide into a pin ends before the pin begins. Between two pins, it's at the start of the second. Any other begins with its layout. Each follows the Glide slider, up to a third of the layout that it's in.
- **Everyone in a layout is drawn while they're in the call.** Once the tiles have settled, each is opaque and in its seat, and there are no others (motion.stet).
- **Outside the pins, the frame is never black while anyone is in the call.** Some tile is always at least half opaque (track.stet, motion.stet, output.stet).

### Pins and splits

A pin is a range whose layout you have fixed. Choosing another shape, or changing a layout's tiles, pins it, and dragging a cut pins the side that grows. A split only divides a layout into pieces to edit.

- **A pin's tiles are at rest in their seats in every frame,** except where it follows another pin, directly or across a trim (rebuilding.stet). It may then begin with a glide. That speech and the other two sliders don't change that glide is only tested.
- **Pinning, unpinning, splitting, joining or moving a cut changes nothing that's pinned outside the range being edited** (overrides.stet).
- **Split and Join change no pinned layout** (overrides.stet). The proof leaves out a pin whose names have since changed their capitals, or that has just been changed in another tab. A split changes no automatic layout either.
- **Changing the log, a slider, the title, Done, the trims or the guests leaves the pins and splits alone.** Of all the edits, only trimming changes the trims, and only marking changes the guests (library.stet). The compiler checks that only the five edits above and "Clear all", which clears all pins and splits, can call the code that edits pins (../app.stet, ../state/trimming.stet).
- Pinning a whole automatic layout, unchanged, changes no earlier layout's times or tiles.
- If a pin has someone who isn't there, perhaps because the log was corrected, it stays as it is. Their seat is empty while they're away, and the timeline flags it.
- A demo lasts until everyone has left and its last pin is over, even if that pin is under a trim.

If there's less than the minimum time before a pin, no automatic layout is squeezed in, unless someone's leaving or the end of its share would cut it short anyway, by the time that the pin begins. The pin before runs on, or the next one's layout comes early.

- **Such a gap borrows a pin's seats, and is under the minimum time** (track.stet). Which pin lends them is only tested.
- A borrowed tile that has no picture for some of the gap is replaced, for all of it, by a stand-in's face. The page says so, and flags only a seat that's still empty. Pins never get stand-ins.
- **A stand-in is in the call for the whole gap, and no borrowed tile is left blank while one is free.** A tile that has something to show keeps its seat, unless it moves up to a blank large one (stand_ins.stet).
- **Stand-ins are seated in this order** (stand_ins.stet). Who counts as having joined first is only tested.
  - Whoever speaks longest in the gap comes first, then the team before guests, and then whoever joined first. Interjections count, and speech that's logged twice counts once. Someone counts from their first arrival, even if that's trimmed or they have rejoined.
  - The large seat, if it needs one, gets the first of them, even from a small seat, which then needs one too. The other seats get, in order, those who have no seat yet.
- If nobody is left, the seat keeps its borrowed tile, or is empty if its person moved up. Pinning the gap keeps it as it looks, and such a seat stays empty in a gap that borrows from that pin.
- A pinned empty frame has no seats to lend, so the first stand-in gets the whole frame.

### Guests

The switch beside a name on the timeline marks that person as a guest, such as a judge, the host or a note-taking bot. Everyone else is the team. A guest's lane stays, and is marked "Guest".

- **The guests are just those in the log whose names are marked,** whatever their capitals, and changing one mark changes no other (guests.stet). Marks belong to one demo. If a name goes from the log, its mark does nothing until it's back.
- A guest who's only listening gives up their seat, and automatic layouts arrange the team as if that guest weren't in the call. That's tested on generated demos in which one of the team is there throughout.
- A guest who has the floor is shown as anybody else would be, and so is a guest's shared screen. An interjection doesn't bring them on.
- A guest who has finished speaking gives up their seat once their layout has had the minimum time, unless there's less than the minimum time before a pin. In an exchange of short turns, they come on with their own, and go once they won't speak again for 8 s, or for the minimum time if that's longer. If a share or the exchange's end is less than the minimum time away, they stay until then.
- **No automatic layout puts the face of a guest who never speaks, or only interjects, beside the team or their screens** (track.stet, finished.stet). That leaves out pins, the short gaps beside them, and glides.
- **Unless the team was away as it began, an automatic layout shows a guest's face only within 8 s plus twice the minimum time of one of their turns** (guest_seats.stet, track.stet, finished.stet). An interjection isn't a turn. That leaves out pins, the short gaps beside them, and the glide in which the face goes. A guest usually goes well before that limit, but if they're alone in the call by then, the next layout may look the same.
- While none of the team is in the call, however briefly, the guests are shown, even silent ones, so that the frame isn't black. That layout lasts the minimum time like any other, so a team that arrives sooner waits for it. If everyone is a guest, the track is as if nobody were.
- If a guest stays after the team has left, the team's last layouts are as if the call ended with them, unless that guest is sharing or may still have the floor. The demo still lasts until the guest leaves.
- **"Change it to" never brings on the face of a guest who's silent in that range** (casting.stet). There an interjection does count as speaking. A shape that's then short of people isn't offered, but a guest can still be added under "Tiles". If a layout already has a silent guest, its own shape is still pressed, and keeps its tiles.

### Trims

A trim is a range of the recording that's left out. The finished video is all the rest, joined at seams. The Trim buttons take out the layout under the playhead (T), everything before the playhead (I) or everything after it (O). You can drag a trim's ends, or click in it to type them or to Restore it (R).

The log, the timeline, the playhead and the pins stay in the recording's time, and playing skips the trims. The finished length is beside the clock and in the list of demos. The log is read as if there were no trims, and the track is then built as if the trimmed time had never happened.

- **Every untrimmed moment of the demo is in the finished video exactly once, in order, and no trimmed moment is.** That's proved of the export's `kept` and `length_ms` (kept.stet, output.stet).
- **A new trim takes out its own range and nothing else.** It's refused just when it has none of the demo in it, or would leave none. Trims that touch or overlap become one, and restoring one leaves the others (trims.stet). Moving a trim's end, and that the page gives the reason for a refusal, are only tested.
- **At each kept moment, the same people are in the call, and the same screens are shared, as in the recording** (finished.stet). It's only tested that speech and the order of shares come through the trims too, and that a demo with no trims keeps its track.
- Joining, leaving, or a share's start or end inside a trim happens at its seam. Someone who leaves and returns within one trim is never away, though that still ends their speech or share if it has no range. The finished video's end counts as everyone leaving.
- The minimum time runs across a seam, and so may a glide. The kept part of some speech may be an interjection, and its lane then shows it as one.
- A trim divides a layout into pieces on the timeline, which are edited separately. Join doesn't cross a trim, and a cut can't be moved into one. So what's pinned under a trim stays there through every edit but "Clear all". Only a pin's kept parts can be flagged for an empty seat.
- A trim keeps its times when the log changes, and any part beyond the demo's end does nothing. One that's wholly beyond it isn't on the timeline until the demo reaches it again. A trim's end can be typed beyond the demo's, but its start can't.
- If nothing is left, the page says so, and the demo exports no tiles.

### The export

You can export one demo or all of them, as JSON or CSV, or as an edit list for the sound. Every export is in the finished video's time, including `length_ms`.

- **The export has just the tiles and moves that were worked out for its track, and no two of its demos have the same title** (output.stet). A title that's repeated gets a number, as in "log (2)".
- Each tile has a list of spans, from `from_ms` up to but not including `to_ms`, in a 1920 × 1080 frame, and is hidden outside them. Opacity is a percentage.
- In a `hold` the tiles have settled. In a `smoothstep` they go from start to end by 3t² − 2t³, and may pass over each other, with the higher `layer` on top.
- In the CSV, a name such as `@ana` gets a `'` in front, so that a spreadsheet won't run it.

In the JSON, each demo's `kept` lists its kept ranges in order. The edit list has the same ranges as CSV, so that the sound can be cut to match. This is the edit list of a demo of 1:30, with 0:28 to 0:42 trimmed.

    demo,from_ms,to_ms,source_ms
    Tide,0,28000,0
    Tide,28000,76000,42000

To find a finished time `t` in the recording, take the range with `from_ms` ≤ `t` < `to_ms`. It's at `source_ms + t − from_ms`, so 30000 here is 44000 in the recording.

### Saving and Undo

- All work is saved in the browser, including trims and guests' marks, and Undo covers it.
- In a cut's or a trim's "From" and "To", Ctrl+Z and Ctrl+Shift+Z do what the Undo and Redo buttons do. While a time has been typed but not entered, or has been refused, they only take that text back and restore it.
- If the demo changes while a cut or a trim's end is being dragged or typed, perhaps in another tab, that edit is dropped.

### Words for stopping

A word for stopping may come before or after an activity such as "sharing", "share" or "speaking".

- Straight after the activity, "stops", "stopped", "ends" or "ended" ends it, whatever punctuation or remark follows, as in `Ana sharing stops (wifi died)`.
- In that place, "stop" or "end" ends it if no more words follow. If any do, as in `Ana share stop - thanks`, it's unclear, so the line is marked and doesn't count. A hyphenated word such as "end-to-end" is only a remark.
- After a colon, as in `Ana speaking: Stop me if I overrun`, the rest is a remark. It ends the activity only if it begins with "stopped" or "ended", or is just one of those six words.
- Before the activity, any of them but "end" ends it, and so do "finished" and "finishes", as in `Ana finished sharing`. "His", "her" or "their" may come before "screen", as in `Ana stopped her screen share`.

### Clock times

- A clock time may have AM or PM, in either case, with or without a space or periods: `2:05 PM`, `2:05:30pm` or `2:05 p.m.` It's then an hour from 1 to 12, minutes, and perhaps seconds. A separate AM or PM with no other name before the verb is the name, as in `0:05 PM joins`.
- If a range has only one AM or PM, that applies to both ends, so one that crosses noon or midnight needs both.
- In such a log, a time with no AM or PM is read by the 24-hour clock. It's marked if that puts it in the hour after midnight, or six hours or more from the first line that has one. A log with no AM or PM has clock times if it begins at 1:00:00 or later.
- With clock times, the demo counts from "recording starts", or else from the first event. In that case, adding an earlier line moves everything but the pins and trims, and a note under the log says so, without counting as a problem. **The clock time of 0:00 is reported for that note just when a log has clock times and no "recording starts"** (log.stet).

## Limits

These are the known bugs and gaps. In the examples, a slash separates a log's lines, and the settings are the defaults. Unless a line says otherwise, Ana, Ben and Judy join at 0:00 if they're named, and the recording ends at 2:00. Judy is marked as a guest.

### In the log

- The name is all that comes before the verb. `0:00 Ana just joined`, `0:00 Ana - joins` and `0:00 Ben and Cy join` each make one person, and aren't marked. `0:30 Ana end sharing` is about someone called "Ana end", so it stops nothing.
- Chat lines can count as events, unmarked. `0:10 Ben: Share your screen please` starts his share, and `1:00 Ben: left side is the map` takes him out of the call.
- "Finished" stops nothing after the activity. `0:10 Ana sharing finished` starts a share, unmarked.
- A line that's marked for its name can still count. In `0:00 Ana speaks / 0:20 Bne speaks`, the misspelled line ends Ana's speech. `30:00 Bne leaves` stretches a demo that has no "recording ends".
- `14:02` with no AM or PM is always minutes and seconds, so someone may be shown before they join. `14:00:00 recording starts / 14:00:00 Ana joins / 14:02 Ben joins / 14:05:00 recording ends` has Ben from 0:00, unmarked.
- A 12-hour clock with no AM or PM turns a demo inside out at one o'clock. A log of just `12:58:00 Ana joins / 1:00:10 Ben joins` lasts almost 12 hours, with Ben first, and isn't marked.
- A reconnection ends a share that has no range. In `0:00 Ana joins / 0:00 Ana shares / 0:10 Ana leaves / 0:10 Ana joins`, the slides don't return, and nothing is marked.
- A paused recording's gap is kept, so if the video skips it, all that follows is late. `0:00 recording starts / 0:00 Ana joins / 0:30 recording stops / 1:00 recording starts` lasts all of 2:00.

### In the layouts

- In a round of turns that are each under the minimum time, nobody after the sixteenth speaker is shown. If P1 to P20 join at 0:00, and each speaks for 5 s in turn until the recording ends at 1:40, there's one "Grid" of P1 to P16.
- A lone presenter's brief dropout shows the silent guests for the minimum time. With `0:00 Judy joins / 0:00 Ana joins / 0:00-1:00 Ana speaks / 0:20 Ana leaves / 0:20.5 Ana joins`, Judy is alone from 0:20 to 0:26.
- A bot that stays on after the team has the frame to itself, even as a guest. It does from 0:45 in `0:00-0:45 Ana joins / 0:00 Bot joins`.
- A silent guest can stand in beside the team. With `0:00 Judy joins / 0:03-1:00 Ana shares`, and "Slides + face" pinned from 0:03, the first 3 s are a "Spotlight" on Ana with Judy.
- A stand-in may be brief. With `0:00-0:30 Ana shares / 0:30.2-1:00 Ben shares`, and each screen pinned for all of its share, Ana's face shows for 0.2 s.
- A pin's first frames can change. Pin two different layouts that touch, and the Glide slider changes the start of the second. Trimming out what's between two pins puts a glide there too, and a split near that pin's start may shorten it.
- An explanation gives the reason that its layout began with. `0:20-1:00 Ana speaks` has one layout, which says that nobody has the floor.

### In the page

- "Change it to" can swap the screen that's being presented for an older share's. With `0:00 Ana shares / 0:30 Ben shares`, choosing "Slides + face" at 0:45 pins Ana's screen.
- "Slides + face" takes whoever speaks most, in place of a silent presenter. With `0:00-1:00 Ana shares / 0:20-0:21 Judy speaks`, it pins Ana's screen with Judy's face. If nobody speaks, it takes the first of the team to join.
- A log file that's dropped on the rows of the list under Demos isn't added, and the browser opens it. Only the dashed strip below them takes it.
- A click on the outermost pixel of a trim's handle moves that end with no drag, by about 0.5 s in a demo of 1:30.
- In the log and the title, Ctrl+Z is the browser's own, and can run on from one into the other. Type in the title and then in the log, and keep pressing Ctrl+Z there to see it. The Undo button takes that back.
- That Ctrl+Z can also lose a refused time. Type `soon` in "To", and press Ctrl+Z in the log. Ctrl+Shift+Z in "To" then doesn't bring `soon` back.
- Very large logs are slow. With one of 980 KB, an edit takes about 10 s. Twenty of 300 KB overfill the browser's storage, and the page says that it couldn't save.

## The code

site/src/rules has no vars or views, and its lemmas are in site/src/rules/proofs. `production` takes a saved demo to its finished video, and these files do the steps.

1. `log_line`, `log_entries`, `reconnections` and `log` read the log, and `guests` marks its people.
2. `kept` and `finished` take out the trims.
3. `turns` groups the speech, `scenes` divides the call, and `scene_parts` divides a scene around its latecomers and guests.
4. `director` and `seating` propose the layouts, and `guest_seats` says when a guest may be in one.
5. `track` and `stand_ins` keep the rules as they build the track around the pins.

From that video, `motion` works out the glides, `explanations` says why each layout is as it is, and `output` writes the export. site/src/state has the saved demos, the playhead and the edits, and site/src/views draws them. The open demo goes through `state/editor`, which takes `production`'s steps in stages so that an edit stays quick.

Tests are in the .tests files beside the code. They share only the helpers in rules/logs.tests, rules/calls.tests, rules/demos.tests and views/pages.tests.

The page uses Stet's look, icons, panes, code_view, data_table, sortable, undo, uploads, dialog, menus, toasts, tooltips and shortcuts. It leaves out three parts that come close. zoomable scales both ways and pans on a drag, where the timeline stretches only time and scrubs. MultiSelect can't put a layout's tiles in order. range_slider has two thumbs, and the timeline needs a handle on every cut and on each end of every trim.
