// Fills a shape that an organizer has picked with the people who suit a range best.
import ./call { Call, Kind, Source }
import ./layout { Layout, Shape }
import ./span { Span }

// Returns none if the range doesn't have the people or the screen that the shape needs.
pub fn fill(shape: Shape, call: Call, span: Span) -> Layout? {
  // A guest's face is offered only if they speak in the range.
  claim if result is some(offer) {
    every source in offer.sources() {
      source.kind is :screen or not call.is_guest(source.person) or any speech in call.speech {
        speech.person == source.person and speech.span.overlaps(span)
      }
    }
  }

  faces = ranked(:face, call, span)
    .filter(it => not call.is_guest(it.person) or time_speaking(it, call, span) > 0)
  slides = first(ranked(:screen, call, span), 1)

  // A listener who's there for only part of the range would leave an empty seat.
  regulars = faces.filter(it => call.has_picture(it, span) or time_speaking(it, call, span) > 0)
  [regulars, faces].map(cast => arrange(shape, slides, cast)).first_where(it => it.shape() == shape)
}

fn arrange(shape: Shape, slides: List<Source>, faces: List<Source>) -> Layout {
  claim every source in result.sources() { slides.has(source) or faces.has(source) }

  match shape {
    :single => Layout(:even, first(faces, 1))
    :pair => Layout(:even, first(faces, 2))
    :spotlight => Layout(:featured, faces)
    :grid => Layout(:even, faces)
    :slides => Layout(:even, slides)
    :slides_and_face => Layout(:featured, slides + first(faces, 1))
    :slides_and_grid => Layout(:featured, slides + faces)
  }
}

// Each source that has a picture at some time in the span.
pub fn available(call: Call, span: Span) -> List<Source> {
  var sources = List<Source>()
  for feed in call.feeds {
    if feed.span.overlaps(span) and not sources.has(feed.source) { sources.push(feed.source) }
  }

  sources
}

fn ranked(kind: Kind, call: Call, span: Span) -> List<Source> {
  claim every source in result { source.kind == kind }

  available(call, span).filter(it => it.kind == kind).sorted_by(it => {
    (-time_speaking(it, call, span), not call.has_picture(it, span))
  })
}

fn time_speaking(source: Source, call: Call, span: Span) -> Int {
  claim result <= 0 or any speech in call.speech {
    speech.person == source.person and speech.span.overlaps(span)
  }

  call.speech.sum(it => {
    if it.person == source.person { it.span.shared_with(span)?.length() else 0 } else { 0 }
  })
}

fn first(sources: [Source], count: Size) -> List<Source> { sources[..min(count, sources.size)] }
