# Team Demo Layout Editor

Paste a log of who joined, spoke and shared a screen, and this page proposes a calm track of video layouts, from a single face to a grid beside slides. Change the ones that you disagree with, and export each tile's rectangle over time. It has no server and never sees the video, so the faces in its preview are drawings.

It's written in Stet, whose pages are experimental, and has been tried only in Chromium.

    stet run --watch
    stet prove --thorough && stet test --thorough

## Using it

1. **Paste a log,** or drop twenty of them on the dashed strip under Demos. A line that makes no sense is marked, and the rest still count. "How to write it" has the other forms, such as clock times.

       0:00 Ana joins
       0:04-0:31 Ana speaks
       0:40-2:10 Ana shares
       3:00 Ana leaves

2. **Play or scrub** the timeline. The sliders under it set the minimum time, how short an interjection is, and how long tiles glide.
3. **Mark the guests,** such as the judges, as described [below](#guests).
4. **Split and pin.** Choosing another shape, or changing a layout's tiles, pins it. Dragging a cut pins the side that grows. A split alone changes no layout.
5. **Trim** the waiting out, as described [below](#trimming).
6. **Export** one demo or all of them, as JSON or CSV, or as an edit list for the sound.

Each automatic layout has an explanation, which is about all of it in the finished video, whichever piece is selected. It doesn't say "briefly" of a turn that fills 20 s of the layout, or that everyone or the others are shown if anyone in the call, even a guest, is left out for any of it.

The track is rebuilt around the pins after every change, so there's no button for that. Work is saved in the browser, and there's Undo. In a cut's or a trim's "From" and "To", Ctrl+Z and Ctrl+Shift+Z do what the Undo and Redo buttons do. While a time has been typed but not entered, or has been refused, they only take that text back and restore it.

Names that differ only in their capitals are one person, who's spelled as in their first line, in pins too.

A word for stopping may come before or after the activity, such as "sharing", "share" or "speaking". Any other words after the verb are a remark.

- **Straight after the activity,** "stops", "stopped", "ends" or "ended" ends it, whatever punctuation or remark follows, as in `Ana sharing stops (wifi died)`.
- **In that place, "stop" or "end"** ends it if no more words follow. If any do, as in `Ana share stop - thanks`, it's unclear, so the line is marked and doesn't count. A hyphenated word such as "end-to-end" is only a remark.
- **After a colon,** as in `Ana speaking: Stop me if I overrun`, the rest is a remark. It ends the activity only if it begins with "stopped" or "ended", or is just one of those six words.
- **Before the activity,** "finished" and "finishes" count as "stopped", as in `Ana finished sharing`. "His", "her" or "their" may come before "screen", as in `Ana stopped her screen share`.

A clock time may have AM or PM, in either case, with or without a space or stops: `2:05 PM`, `2:05:30pm` or `2:05 p.m.` It's then an hour from 1 to 12, minutes, and perhaps seconds, and the demo counts from "recording starts", or else from the first event. If a range has only one AM or PM, that applies to both ends, so one that crosses noon or midnight needs both. A separate AM or PM with no other name before the verb is the name, as in `0:05 PM joins`.

In such a log, a time with no AM or PM is read by the 24-hour clock. It's marked if that puts it in the hour after midnight, or six hours or more from the first line that has one. A log with no AM or PM has clock times if it begins at 1:00:00 or later.

If a log has clock times and no "recording starts", adding an earlier line moves everything but the pins and trims. A note under the log says so, and says which clock time 0:00 is. It isn't counted as a problem.

An export gives each tile a list of spans, from `from_ms` up to but not including `to_ms`, in a 1920 × 1080 frame. In a `hold` the tiles have settled. In a `smoothstep` they go from start to end by 3t² − 2t³, and may pass over each other, with the higher `layer` on top. Opacity is a percentage, and a tile is hidden outside its spans. A title that's repeated gets a number, as in "log (2)". In the CSV, a name such as `@ana` gets a `'` in front, so that a spreadsheet won't run it.

## Guests

The switch beside a name on the timeline marks that person as a **guest**, such as a judge, the host or a note-taking bot. Everyone else is the **team**. A guest's lane stays, and is marked "Guest".

- **A guest who's only listening gives up their seat.** In automatic layouts, the team is arranged as if that guest weren't in the call.
- **A guest who has the floor is shown as anybody else would be,** and so is a guest's shared screen. An interjection doesn't bring them on.
- **"Change it to" leaves out guests who don't speak at all in that range,** where an interjection does count. A shape that's then short of people isn't offered. A guest can still be added under "Tiles".
- **Among stand-ins who speak equally long,** the team comes before guests.

Marks belong to one demo, and change no pin, split or trim. They're saved, Undo covers them, and "Clear all" leaves them. A mark goes by the name, whatever its capitals. If that name goes from the log, the mark does nothing until it's back.

## Trimming

A **trim** is a range of the recording that's left out. The **finished video** is all the rest, joined at **seams**.

The Trim buttons take out the layout under the playhead (T), everything before the playhead (I) or everything after it (O). Drag a trim's ends, or click in it to type them or to Restore it (R). None of that changes a pin or a split. Trims that touch or overlap become one. One that would have none of the demo in it, or would leave no video, is refused with a reason.

The log, the timeline, the playhead and the pins stay in the recording's time, and playing skips the trims. The finished length is beside the clock and in the list of demos. A trim keeps its times when the log changes, and any part beyond the demo's end does nothing. If nothing is left, the page says so, and the demo exports no tiles.

The log is read as if there were no trims. The track is then built for the finished video, as if the trimmed time had never happened, and all the rules below hold there.

- **Only kept time counts.** The minimum time runs across a seam, and so may a glide. The kept part of some speech may be an interjection, and its lane then shows it as one.
- **Joining, leaving, or a share's start or end inside a trim happens at its seam.** Someone who leaves and returns within one trim is never away, though that still ends their speech or share if it has no range. The finished video's end counts as everyone leaving.
- **A pin's kept parts have its tiles and seats,** and only they can be flagged for an empty seat. What's pinned under a trim stays there through every edit but "Clear all", which clears all pins and splits and leaves the trims.
- **A trim divides a layout into pieces on the timeline,** which are edited separately. Join doesn't cross a trim, and a cut can't be moved into one.

**An export is in the finished video's time,** including `length_ms`. In the JSON, each demo's `kept` lists its kept ranges in order. The edit list has the same ranges as CSV, so that the sound can be cut to match. With 0:28 to 0:42 trimmed from a demo of 1:30, it's:

    demo,from_ms,to_ms,source_ms
    Tide,0,28000,0
    Tide,28000,76000,42000

To find a finished time `t` in the recording, take the range with `from_ms` ≤ `t` < `to_ms`. It's at `source_ms + t − from_ms`, so 30000 here is 44000 in the recording.

## The rules that it keeps

Each rule in bold is **proved**, for any log, settings, pins, trims and guests. Its claims are in the files that it names, in site/src/rules. The known bugs are under [Limits](#limits), and are all outside these proofs.

These gaps apply to every rule:

- What a line of the log means is **only tested**: its name, its verb, and its time, apart from the plain forms 1:05 and 14:01:05 (timecode.stet). So is the order of lines with the same time, including reconnections. If a line is misread, the rules hold for that wrong reading.
- The choice of layouts is only tested, including which screen is shown, that whoever has the floor is shown, and how early a few last words change a layout.
- The page itself is only tested: its controls, its preview, playing, saving, Undo and deleting a demo. So is that the page and the export use the demo's own pins, guests and sliders.
- The JSON's field names, and the text of the CSV and the edit list, are only tested.
- Nothing proves that the code never panics, or that it always ends. Some things are **checked at run time**: that saved pins don't overlap and saved trims don't touch, and any index or range that the compiler couldn't prove.

### The log

- **No line is skipped as the log is first read.** Each is blank, a comment, an event or a problem (log_entries.stet). It's only tested that good lines aren't taken for problems, and that every problem reaches the page. An event that's outside the recording, or ends just as it begins, is left out and isn't marked.
- **Whoever joins is in the call until they leave or the recording ends** (log.stet).
- **Speech or a share with a range counts for all of that range,** while its person is in the call, and until their own "stops" line (log.stet). It's only tested that those with no range get all of their time, and that speech gets no more than its own.
- **An interjection with a range or a stop of its own never cuts short anyone else's speech.** That's proved of the step that finds where each line's speech ends (log.stet).
- **The clock time of 0:00 is reported just when a log has clock times and no "recording starts"** (log.stet).

### The layouts

Times here are the finished video's, so trimmed time doesn't count.

- **Nobody appears before joining or after leaving, and no screen appears outside its share.** That holds in pins and glides, and in the export (presence.stet, log.stet, motion.stet, output.stet).
- **Settled tiles never overlap,** in the export too (motion.stet, output.stet). Each seat is 16:9 and inside the frame (seats.stet), and no layout has the same face or screen twice (layout.stet).
- **An automatic layout is never empty, and lasts the minimum time unless someone in it leaves or its share ends** (track.stet, finished.stet). Its glides count toward that time. A dropout that's wholly trimmed doesn't count as leaving.
- **The track has no holes.** Each moment is automatic, pinned, a time when nobody is in the call, or a short gap beside a pin (track.stet). Such a gap borrows the pin's seats, and is under the minimum time.
- **A stand-in is someone who's in the call for the whole gap.** Stand-ins are seated in [the order below](#where-the-rules-meet), and no borrowed tile is left blank while one is free. A tile that has something to show keeps its seat, unless it moves up to a blank large one (stand_ins.stet). Which pin lends its seats, and who counts as having joined first, are only tested.
- **Everyone in a layout is drawn while they're in the call.** Once the tiles have settled, each is opaque and in its seat, and there are no others (motion.stet).
- **Outside the pins, the frame is never black while anyone is in the call.** Some tile is always at least half opaque (track.stet, motion.stet, output.stet).
- **A change glides just when [the rules below](#where-the-rules-meet) say so,** and is otherwise a plain cut (motion_rules.stet). The path that a tile takes is only tested.
- **Interjections make no difference to the layouts that are proposed** (director.stet), and a line that reaches "Ignore speech under" never counts as one (turns.stet). Adding up a run of short phrases, and that the final track is the same too, are only tested. An interjection's line can still change how the log is read: it may lengthen the recording, end its own speaker's speech or, if it has no stop, end someone else's.
- **In an automatic layout, people get back the seats that they had** the last time that the frame was divided in the same way, unless they move into or out of the large one (seating.stet, track.stet). That they stay near their old places otherwise is only tested.
- **An explanation never says "briefly" of a turn that fills 20 s of its layout, or that everyone, the others or the team are shown if one of them has no seat** (explanations.stet). What else it says is only tested.
- **The export has just the tiles and moves that were worked out for its track,** and no two of its demos have the same title (output.stet).

### Pins

- **Rebuilding leaves each pin with the same times, tiles and seats,** less whatever is trimmed, though a name's capitals follow the log (track.stet, finished.stet, layout.stet).
- **A pin's tiles are at rest in their seats in every frame,** except where it follows another pin, directly or across a trim (rebuilding.stet). It may then begin with a glide. That speech and the other two sliders don't change that glide is only tested.
- **Pinning, unpinning, splitting, joining or moving a cut changes nothing that's pinned outside the range being edited** (overrides.stet). That the timeline's pieces stop at a trim, so that what's under it is safe, is only tested.
- **Split and Join change no pinned layout** (overrides.stet). The proof leaves out a pin whose names have since changed their capitals, or that has just been changed in another tab.
- **Changing the log, a slider, the title, Done, the trims or the guests leaves the pins and splits alone.** Of all the edits, only trimming changes the trims, and only marking changes the guests (library.stet). The compiler checks that only the five edits above and "Clear all" can call the code that edits pins (../app.stet, ../state/trimming.stet).

Pinning a whole automatic layout, unchanged, changes no earlier layout's times or tiles. That isn't proved, but is tested on generated demos.

### Trims

- **Every untrimmed moment of the demo is in the finished video exactly once, in order, and no trimmed moment is.** That's proved of the export's `kept` and `length_ms` (kept.stet, output.stet). A demo lasts until everyone has left and its last pin is over.
- **At each kept moment, the same people are in the call, and the same screens are shared, as in the recording** (finished.stet). It's only tested that speech and the order of shares come through the trims too, and that a demo with no trims keeps its track.
- **A new trim takes out its own range and nothing else.** It's refused just when it has none of the demo in it, or would leave none. Trims never touch, and restoring one leaves the others (trims.stet). Moving a trim's end is only tested.

### The guests

- **No automatic layout puts the face of a guest who never speaks, or only interjects, beside the team or their screens** (track.stet, finished.stet). That leaves out pins, the short gaps beside them, and glides. It doesn't stop silent guests from being shown *instead* of the team, which happens if the whole team drops out, however briefly.
- **Unless the team was away as it began, an automatic layout shows a guest's face only within 8 s plus twice the minimum time of one of their turns** (track.stet, finished.stet). An interjection isn't a turn. That leaves out pins, the short gaps beside them, and the glide in which the face goes.
- **"Change it to" never brings on the face of a guest who's silent in that range** (casting.stet). Which shapes, people and screen it offers is otherwise only tested.
- **The guests are just those in the log whose names are marked,** whatever their capitals, and changing one mark changes no other (guests.stet).

The other rules for guests aren't proved:

- A guest who has the floor should be shown, and usually goes well before that limit. That's tested.
- The team should be arranged as if silent guests weren't there. That's tested on generated demos, in which one of the team is in the call throughout.
- A checksum notices any change to the exports of 200 generated demos with no guests. It doesn't say that they're right.

## Where the rules meet

The brief leaves these open, and this is what the page does.

- **A pin has someone who isn't there,** perhaps because the log was corrected. The pin stays as it is, their seat is empty while they're away, and the timeline flags it.
- **There's less than the minimum time before a pin.** No automatic layout is squeezed in, unless someone's leaving or the end of its share would cut it short anyway, by the time that the pin begins. The pin before runs on, or the next one's layout comes early.
- **A borrowed tile has no picture for some of that gap.** For the whole gap, it's replaced by a stand-in: the face of someone who's in the call for all of it. The page says so, and flags only a seat that's still empty. Pins never get stand-ins.
  - Whoever speaks longest in the gap comes first, then the team before guests, and then whoever joined first. Interjections count, speech that's logged twice counts once, and someone who has rejoined counts from their first arrival.
  - The large seat, if it needs one, gets the first of them, even from a small seat, which then needs one too. The other seats get, in order, those who have no seat yet.
  - If nobody is left, the seat keeps its borrowed tile, or is empty if its person moved up. Pinning the gap keeps it as it looks, and such a seat stays empty in a gap that borrows from that pin.
  - A pinned empty frame has no seats to lend, so the first stand-in gets the whole frame.
- **A glide into a pin** ends before the pin begins, so a rebuild can't change the pin's first frames. Between two pins, it's at the start of the second, and follows the Glide slider. Any other glide begins with its layout, and none takes more than a third of the layout that it's in.
- **A glide would pass through black.** A change glides only if the layouts on both sides each have a tile with a picture for the whole glide. Otherwise it's a plain cut, as it is from or to an empty frame. So outside the pins, whenever anyone is in the call, a tile is at least half opaque.
- **A share starts too soon after a change.** The minimum time wins, and the slides wait.
- **Someone begins speaking less than the minimum time before a share's start or end, or the demo's end.** Guest or not, they're brought on for just the last minimum time, so they change the long layout before it at most that early, and the slides don't wait for them.
  - The layout before may be too short to give up that time. At a share's end or the demo's, it has its minimum time first. At a share's start, one layout covers both, and lasts less than twice the minimum time.
  - If they join or leave so near a share's start that showing them would delay it, they aren't brought on before it.
- **Several screens are shared at once.** The one whose line began last is shown, so sharing again takes the frame back. A share that resumes keeps the place of its line.
- **Speech has no range and no stop.** It lasts until the next "speaks" line with no range. Someone else's line doesn't end it if their next line about speaking is a "stops speaking", less than "Ignore speech under" later. Leaving doesn't count as that stop.
- **Someone drops out and comes back.** Speech or a share that has a range counts for all of it that they're in the call for, until their own "stops" line. Leaving ends one that has no range, and a "joins" range.
- **Lines have the same time.** They count in the order in which they're written, except in a reconnection. If someone joins while they're already in the call, and a later line has them leave at that time, the leave counts as if it came just before the join. The same goes for someone who shares while they're already sharing, and stops at that time.
  - Each start moves one end. A range is over at its last time, so a start at just that time is a new one.
  - The leave still ends speech or a share that has no range. Whether someone is "already sharing" goes by the order as it's written, so a new connection can join and share before the old one stops and leaves.
- **The recording ends.** That counts as everyone leaving. If it's started again, the demo runs from the first start to the last end, or to the end of the log if no end follows.
- **The demo changes while a cut or a trim's end is being dragged or typed,** perhaps in another tab. That edit is dropped.
- **A pin runs past the end of the log.** The demo lasts until the pin is over, even if the pin is under a trim.
- **Someone's first arrival is trimmed.** It still sets their place in the order of stand-ins.
- **A trim is wholly beyond the demo's end,** because the log has changed. It's kept, but isn't on the timeline until the demo reaches it again. A trim's end can be typed beyond the demo's, but its start can't.
- **None of the team is in the call.** The guests are shown, so that the frame isn't black. That layout lasts the minimum time like any other, so a team that arrives sooner waits for it. If everyone is a guest, the track is as if nobody were.
- **A guest stays after the team has left.** The team's last layouts are as if the call ended with them, unless that guest is sharing or may still have the floor. The demo still lasts until the guest leaves.
- **A guest has finished speaking.** Like anybody, they keep the floor through a pause of under 8 s, and their layout lasts the minimum time. They then give up their seat, unless there's less than the minimum time before a pin.
  - In an exchange of short turns, they come on with their own, and go once they won't speak again for 8 s, or for the minimum time if that's longer. If a share or the exchange's end is less than the minimum time away, they stay until then.
  - No layout keeps them past 8 s plus twice the minimum time. If they're alone in the call by then, the next layout may look the same.
- **A layout already has a guest who's silent in its range,** perhaps because it's pinned. Its own shape is still pressed under "Change it to", and keeps its tiles.
- **There are more than 16 tiles to show.** The screen and the speakers get seats first.

## Limits

These are the known bugs and gaps. [REVIEWS.md](REVIEWS.md) has inputs for most of them.

### In the log

- **The name is all that comes before the verb.** `Ana just joined`, `Ana - joins` and `Ben and Cy join` each make one person, and aren't marked.
- **Chat lines can count as events,** unmarked. `1:00 Ben: left side is the map` takes Ben out of the call.
- **"Finished" stops nothing after the activity.** `Ana sharing finished` starts a share, unmarked.
- **A line that's marked for its name can still count.** The misspelled `Bne speaks` ends Ana's speech if that has no range, and `30:00 Bne leaves` stretches a demo that has no "recording ends".
- **`14:02` with no AM or PM is always minutes and seconds,** even beside `14:00:00`, so someone may be shown before they join.
- **A 12-hour clock with no AM or PM turns a demo inside out at one o'clock.** `1:00:10` comes before `12:58:00`, and isn't marked.
- **A reconnection ends a share that has no range.** The slides don't return, and nothing is marked.
- **A paused recording's gap is kept,** so if the video skips it, all that follows is late.

### In the layouts

- **In a round of turns that are each under the minimum time, nobody after the sixteenth speaker is shown.**
- **A lone presenter's brief dropout shows the silent guests for the minimum time,** though the presenter is back.
- **A bot that stays on after the team has the frame to itself** until the recording ends.
- **A silent guest can stand in beside the team,** in a short gap beside a pin.
- **A stand-in may be brief.** A gap of 0.2 s between two pinned screens shows a face for 0.2 s.
- **A pin's first frames can change.** The Glide slider sets every glide, including one between two pins, which plays at the start of the second. Trimming out what's between two pins puts a glide there too, and a split near that pin's start may shorten it.
- **An explanation gives the reason that its layout began with.** It can say that nobody has the floor although someone, alone on screen, goes on to speak.

### In the page

- **"Change it to" can swap the screen that's being presented for an older share's.**
- **"Slides + face" takes whoever speaks most, even a judge who only interjects,** in place of a silent presenter. If nobody speaks, it takes the first of the team to join.
- **A log that's dropped on the rows of the list of demos isn't added,** and the browser opens it. Only the dashed strip below them takes it.
- **A click on the outermost pixel of a trim's handle moves that end,** with no drag.
- **In the log and the title, Ctrl+Z is the browser's own,** and can run on from one into the other. The Undo button takes that back.
- **Very large logs are slow.** With one of 980 KB, an edit takes about 10 s, and twenty of 300 KB overfill the browser's storage.

## The code

site/src/rules has no vars or views. A log goes through `log_entries`, `reconnections` and `log`, which read it, `guests`, which marks its people, `kept` and `finished`, which take out the trims, `turns`, `scenes`, `director` and `seating`, which propose, and then `track`, `stand_ins` and `motion`, which keep the rules. Their lemmas are in site/src/rules/proofs, and `explanations` says why each layout is as it is. site/src/state has the saved demos, the playhead and the edits, and site/src/views draws them.

The page uses Stet's look, icons, panes, code_view, data_table, sortable, undo, uploads, dialog, menus, toasts, tooltips and shortcuts. It leaves out three parts that come close. zoomable scales both ways and pans on a drag, where the timeline stretches only time and scrubs. MultiSelect can't put a layout's tiles in order. range_slider has two thumbs, and the timeline needs a handle on every cut and on each end of every trim.
