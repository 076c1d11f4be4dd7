import ./calls { Who }
import ./demos
import ./guests { guests_of }
import ./library { Demo }

test "no explanation calls a long turn brief, or overlooks someone who's left out" (
  seed: u32,
  marked: List<Who>,
) {
  video = demos.video_of(Demo {
    ..demos.drawn(seed),
    guests: guests_of(marked.map(who => Text(who.name))),
  })

  for clip in video.clips {
    said = of(clip, video.call)
    if video.call.speech.any(it => (it.span.shared_with(clip.span)?.length() else 0) >= 20_000) {
      expect not said.contains("briefly")
    }

    for feed in video.call.feeds.filter(
      it => it.source.kind is :face and it.span.overlaps(clip.span)
    ) {
      if clip.layout.shows(feed.source) { continue }
      expect not said.contains("everyone") and not said.contains("the others")
    }
  }
}
