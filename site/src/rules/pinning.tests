// What a pin does to the automatic layouts before it.
import ./calls { Who, seconds }
import ./demos { demo_of, guests_among, outline, video_of }
import ./logs { three_join }
import ./pins { Pin }
import ./span { Span }

test "pinning a layout keeps the short share before it" {
  var demo = demo_of(
    "0:00 Ana joins / 0:00 Ben joins / 0:00-1:00 Ana speaks / 0:20-0:25 Ben shares / 1:00 recording ends"
  )

  demos.apply(edit demo, :pin_as_it_is(2))
  expect demo.overrides.pins.list.map(pin => pin.span.from) == [25_000]
  expect outline(demo) == [
    "0:00–0:20 Single face: Ana",
    "0:20–0:25 Slides + grid: Ben’s screen, Ana, Ben",
    "0:25–1:00 Single face: Ana",
  ]
}

test "pinning a layout keeps the brief speaker who leaves just before it" {
  var demo = demo_of(
    "0:00 Ana joins / 0:00 Ben joins / 0:00-0:20 Ana speaks / 0:20-0:25 Ben speaks / 0:25 Ben leaves / 0:25-1:00 Ana speaks / 1:00 recording ends"
  )

  demos.apply(edit demo, :pin_as_it_is(2))
  expect demo.overrides.pins.list.map(pin => pin.span.from) == [25_000]
  expect outline(demo) == [
    "0:00–0:20 Single face: Ana",
    "0:20–0:25 Side by side: Ana, Ben",
    "0:25–1:00 Single face: Ana",
  ]
}

test "a short share just before a pin is shown, unless the pin would cut it shorter" {
  var demo = demo_of("0:00 Ana joins / 0:00-1:00 Ana speaks / 0:20-0:23 Ana shares")
  alone = demos.clips_of(demo)[0].layout
  demo.overrides.pin(Pin { span: seconds(25, 60), layout: alone })
  expect outline(demo)[1..3]
    == ["0:20–0:23 Slides + face: Ana’s screen, Ana", "0:23–0:25 Single face: Ana"]

  demo.overrides.pin(Pin { span: seconds(22, 60), layout: alone })
  expect outline(demo) == ["0:00–0:22 Single face: Ana", "0:22–1:00 Single face: Ana"]
}

test "a guest's layout runs on to a pin that's under the minimum time away" {
  var demo = demo_of(
    "{three_join} / 0:00-0:20 Ana speaks / 0:20-0:30 Judy speaks / 0:30-1:00 Ana speaks / 1:00 recording ends",
    ["Judy"],
  )

  expect outline(demo)[1] == "0:20–0:30 Spotlight: Judy, Ana, Ben"
  demo.overrides.pin(demos.pin(33, 60, ["Ana"]))
  expect outline(demo)[1] == "0:20–0:33 Spotlight: Judy, Ana, Ben"
  expect demos.clips_of(demo)[1].origin is :automatic(_)
}

test "pinning a whole automatic layout, unchanged, changes no earlier layout" (
  seed: u32,
  marked: List<Who>,
  is_chatty: Bool,
) {
  var demo = if is_chatty { demos.chatty(seed) } else { demos.drawn(seed) }
  demo.guests = guests_among(marked)
  video = video_of(demo)
  for index, clip in video.clips {
    if clip.origin is not :automatic(_) { continue }
    pieces = video.kept.recorded_spans(clip.span)
    span = Span { from: pieces[0].from, to: pieces[pieces.size - 1].to }
    var pinned = copy demo
    pinned.overrides.pin(Pin { span, layout: clip.layout })
    expect video_of(pinned).clips.filter(it => it.span.from < clip.span.from)
      == video.clips[..index]
  }
}
