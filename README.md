# Team Demo Layout Editor

Paste a log of who joined, spoke and shared a screen, and this page proposes a calm track of video layouts, from a single face to a grid beside slides. Change the ones that you disagree with, and export each tile's rectangle over time. It has no server and never sees the video, so the faces in its preview are drawings.

It's written in Stet, whose pages are experimental, and has been tried only in Chromium.

    stet run --watch
    stet prove --thorough && stet test --thorough

## Using it

1. **Paste a log,** or drop twenty of them on the list under Demos. A line that makes no sense is marked, and the rest still count. "How to write it" has the other forms, such as clock times.

       0:00 Ana joins
       0:04-0:31 Ana speaks
       0:40-2:10 Ana shares
       3:00 Ana leaves

2. **Play or scrub** the timeline. The sliders under it set the minimum time, how short an interjection is, and how long tiles glide.
3. **Split and pin.** Choosing another shape, or changing a layout's tiles, pins it. Dragging a cut pins the side that grows. A split alone changes nothing on screen.
4. **Export** one demo or all of them, as JSON or CSV.

The track is rebuilt around the pins after every change, so there's no button for that. Work is saved in the browser, and there's Undo.

A clock time may have AM or PM, in either case, with or without a space: `2:05 PM` or `2:05:30pm`. It's then an hour from 1 to 12, minutes, and perhaps seconds, and the demo counts from "recording starts", or else from the first event. If a range has only one AM or PM, that applies to both ends, so one that crosses noon or midnight needs both. A separate AM or PM with no other name before the verb is the name, as in `0:05 PM joins`.

An export gives each tile a list of spans, from `from_ms` up to but not including `to_ms`, in a 1920 × 1080 frame. In a `hold` the tiles have settled. In a `smoothstep` they go from start to end by 3t² − 2t³, and may pass over each other, with the higher `layer` on top. Opacity is a percentage, and a tile is hidden outside its spans.

## The rules that it keeps

These are **proved**, for any call, settings and pins, whenever the code returns an answer. The files are in site/src/rules.

- **Nobody appears before joining or after leaving,** and no screen appears outside its share, even in a pin or a glide (motion.stet). Reading those times from the log is only tested.
- **Settled tiles never overlap** (motion.stet). Each seat is 16:9 and inside the frame (seats.stet), and no layout has anyone twice (layout.stet).
- **An automatic layout lasts the minimum time,** counting its glides, unless it ends just as someone in it leaves or its share ends. It's never empty (track.stet).
- **Rebuilding leaves each pinned range with the same times, tiles and seats** (track.stet). Pinning, splitting or moving a cut keeps every pin outside the layouts that are being changed (overrides.stet).
- **The track has no holes.** Whatever isn't automatic or pinned is either a time when nobody is in the call, or a short gap that borrows a pin's seats, as below (track.stet).
- **Outside the pins, each layout has a tile with a picture from start to end,** unless nobody is in the call (track.stet). This assumes that the log's reader lists everyone who joins, and ends a share when its person leaves, which is only tested.
- **A stand-in is the face of someone who's there for the whole gap.** A borrowed tile that has a picture keeps its seat, unless it moves up to a large seat that has none (stand_ins.stet).

These are **only tested**: reading the log, ignoring interjections, the choice of layouts, who stands in, that no seat is left empty while a stand-in is free, familiar seats, the glides, that a tile stays at least half opaque through each of them, that a pin's frames look the same after a rebuild, that everyone in a layout who's there is drawn, writing the export, and all of the page itself.

## Where the rules meet

The brief leaves these open, and this is what the page does.

- **A pin has someone who isn't there,** perhaps because the log was corrected. The pin stays as it is, their seat is empty while they're away, and the timeline flags it.
- **There's less than the minimum time before a pin.** No automatic layout is squeezed in. The pin before runs on, or the next one's layout comes early.
- **A borrowed tile has no picture for some of that gap.** For the whole gap, it's replaced by a stand-in: the face of someone who's in the call for all of it. The page says so, and flags only a seat that's still empty. Pins never get stand-ins.
  - Whoever speaks longest in the gap comes first, and then whoever joined first. Interjections count, speech that's logged twice counts once, and someone who has rejoined counts from their first arrival.
  - The large seat, if it needs one, gets the first of them, even from a small seat, which then needs one too. The other seats get, in order, those who have no seat yet.
  - If nobody is left, the seat keeps its borrowed tile, or is empty if its person moved up. Pinning the gap keeps it as it looks, and such a seat stays empty in a gap that borrows from that pin.
  - A pinned empty frame has no seats to lend, so the first stand-in gets the whole frame.
- **A glide into a pin** ends before the pin begins, so a rebuild can't change the pin's first frames. Between two pins, it's at the start of the second, and follows the Glide slider.
- **A glide would pass through black.** A change glides only if the layouts on both sides each have a tile with a picture for the whole glide. Otherwise it's a plain cut, as it is from or to an empty frame. So outside the pins, whenever anyone is in the call, a tile is at least half opaque.
- **A share starts too soon after a change.** The minimum time wins, and the slides wait.
- **The recording ends.** That counts as everyone leaving.
- **There are more than 16 tiles to show.** The screen and the speakers get seats first.

## The code

site/src/rules has no vars or views. A log goes through `log`, `turns`, `scenes`, `director` and `seating`, which propose, and then `track`, `stand_ins` and `motion`, which keep the rules. site/src/state has the saved demos, the playhead and the edits, and site/src/views draws them.

The page uses Stet's look, icons, panes, code_view, data_table, sortable, undo, uploads, dialog, menus, toasts, tooltips and shortcuts. It leaves out three parts that come close. zoomable scales both ways and pans on a drag, where the timeline stretches only time and scrubs. MultiSelect can't put a layout's tiles in order. range_slider has two thumbs, and the timeline needs a handle on every cut.
