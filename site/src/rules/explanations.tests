import ./calls { Who }
import ./demos { demo_of, guests_among, outline }
import ./library { Demo }

test "a brief turn keeps the team in view, and no guest who's listening" {
  demo = demo_of(
    "0:00 Judy joins / 0:00 Jo joins / 0:00 Ana joins / 0:00 Ben joins / 0:00-0:10 Judy speaks / 0:10-0:40 Ana speaks / 0:40-0:50 Jo speaks / 0:50-1:00 Ben speaks / 1:00 recording ends",
    ["Judy", "Jo"],
  )

  expect outline(demo) == [
    "0:00–0:10 Spotlight: Judy, Ana, Ben",
    "0:10–0:40 Single face: Ana",
    "0:40–0:50 Spotlight: Jo, Ana, Ben",
    "0:50–1:00 Spotlight: Ben, Ana",
  ]

  video = demos.video_of(demo)
  brief = "One person speaks briefly, so the team stays in view."
  expect video.clips.map(clip => of(clip, video.call))
    == [brief, "One person has the floor for a good while.", brief, brief]
}

test "no explanation calls a long turn brief, or overlooks someone who's left out" (
  seed: u32,
  marked: List<Who>,
) {
  video = demos.video_of(Demo { ..demos.drawn(seed), guests: guests_among(marked) })
  for clip in video.clips {
    said = of(clip, video.call)
    if video.call.speech.any(it => (it.span.shared_with(clip.span)?.length() else 0) >= 20_000) {
      expect not said.contains("briefly")
    }

    for feed in video.call.feeds.filter(
      it => it.source.kind is :face and it.span.overlaps(clip.span)
    ) {
      if clip.layout.shows(feed.source) { continue }
      expect not said.contains("everyone") and not said.contains("the others")
    }
  }
}
