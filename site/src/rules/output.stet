// Writes each tile's rectangle over time, for whatever will composite the videos.
import csv
import json { Json }
import ./call { Call, Kind, Source }
import ./finished { Video, has_same_pictures }
import ./kept { Kept, has_no_gap }
import ./library { Demo }
import ./log
import ./log_entries
import ./log_line { Entry }
import ./motion { Pose, Segment }
import ./pace { Pace }
import ./pins { Pins }
import ./presence { may_appear, start_of }
import ./production { Production }
import ./seats { Rect, are_apart, frame_height, frame_width }
import ./span { Time }
import ./track

part proofs/output

pub table Format | label: Str  | contents: Str | extension: Str {
  json           | "JSON"      | "layouts"     | "json"
  csv            | "CSV"       | "layouts"     | "csv"
  edit_list      | "Edit list" | "edit list"   | "csv"
}

type Easing = hold | smoothstep

// `opacity` is a percentage.
data Placement { x: Int, y: Int, width: Int, height: Int, opacity: Int }

// A tile is hidden outside its spans. One with a higher `layer` is painted later.
data TileSpan {
  from_ms: Time,
  to_ms: Time,
  easing: Easing,
  layer: Size,
  start: Placement,
  end: Placement,
}

data TileTrack { person: Text, kind: Kind, spans: List<TileSpan> }

// A range of the finished video, which begins at `source_ms` in the recording.
data KeptRange { from_ms: Time, to_ms: Time, source_ms: Time }

data DemoTracks { title: Text, length_ms: Time, kept: List<KeptRange>, tiles: List<TileTrack> }
data Document { frame_width: Int, frame_height: Int, demos: List<DemoTracks> }
Document is Json

const csv_header = "demo,person,kind,from_ms,to_ms,easing,layer,x,y,width,height,opacity,end_x,end_y,end_width,end_height,end_opacity"

pub fn write(demos: [Demo], format: Format) -> Text {
  claim if format is :json {
    json.value_of(result) == json.value_of(json.encode(document_of(demos)))
  }

  document = document_of(demos)
  match format {
    :json => json.pretty(json.encode(document))
    :csv => as_csv(document)
    :edit_list => as_edit_list(document)
  }
}

fn document_of(demos: [Demo]) -> Document {
  claim result.demos.size == demos.size
  claim every i, demo in demos {
    result.demos[i] == DemoTracks { ..tracks_of(demo), title: result.demos[i].title }
  }

  // A row of the CSV has only the title to say which demo it's from.
  claim every j in 0..demos.size {
    every i in 0..j { result.demos[i].title != result.demos[j].title }
  }

  titles = told_apart(demos.map(demo => demo.name()))
  all = List.filled_by(demos.size, i => DemoTracks { ..tracks_of(demos[i]), title: titles[i] })
  Document { frame_width, frame_height, demos: all }
}

// A name that's repeated gets a number, as in "log (2)".
fn told_apart(names: [Text]) -> List<Text> {
  claim result.size == names.size and every j in 0..names.size {
    every i in 0..j { result[i] != result[j] }
  }

  claim every index, name in names { result[index] == name or names[..index].has(name) }

  var titles = List<Text>()
  for done, name in names {
    invariant every i in 0..done {
      titles[i] == names[i] or (names[..i].has(names[i]) and not names.has(titles[i]))
    }

    var title = Text(name), number = 1
    while titles.has(title) or (title != name and names.has(title)) {
      invariant title == name or titles.has(name)

      number += 1
      title = "{name} ({number})"
    }

    titles.push(title)
  }

  titles
}

fn tracks_of(demo: Demo) -> DemoTracks {
  // Every untrimmed moment of the demo is in the finished video exactly once, in order, and no
  // trimmed moment is.
  claim are_end_to_end(result.kept, result.length_ms)
  claim if log.read(demo.log, demo.pace.interjection) returns reading {
    every at: Time {
      is_kept(result.kept, at)
        == (at < finished.recorded_length(reading.call, demo.overrides.pins)
          and not demo.trims.has(at))
    }
  }

  // By the log's own lines, nobody appears before joining or after leaving.
  spec entries = log_entries.of(demo.log).0
  claim every tile in result.tiles {
    every span in tile.spans {
      every at in span.from_ms..span.to_ms {
        any range in result.kept {
          range.has(at)
            and may_appear(entries, tile.source(), start_of(entries) + range.source_of(at))
        }
      }
    }
  }

  claim are_held_apart(result.tiles)

  // Outside the pins, there's a picture whenever anyone is in the call.
  claim every feed in log.read(demo.log, demo.pace.interjection).call.feeds {
    every range in result.kept {
      every at in range.from_ms..range.to_ms {
        not feed.span.has(range.source_of(at))
          or is_lit(result.tiles, at)
          or any pin in demo.overrides.pins.list { pin.span.has(range.source_of(at)) }
      }
    }
  }

  Production { recorded, video, .. } = production.of(demo)
  all = motion.segments(video.call, video.clips, demo.pace.glide)
  tiles = tiles_of(all)
  kept = ranges_of(video.kept)
  proof only_who_is_there_is_written(tiles, all, video.call)
  proof only_who_was_recorded_is_written(tiles, kept, video, recorded)
  proof only_who_was_logged_is_written(tiles, kept, recorded, entries)
  proof holds_are_written_apart(tiles, all, track.end_of(video.clips))
  proof light_is_written(tiles, all)
  spec shown = demo.overrides.pins.spelled_as(recorded.people).in_finished_time(video.kept)
  proof unpinned_moments_are_lit(video.call, demo.pace, shown, video.kept.length())
  prove every pin in shown.list {
    any saved in demo.overrides.pins.list { video.kept.finished_span(saved.span) == pin.span }
  }

  // Each unpinned moment is lit in the preview, and so in the export.
  prove every feed in video.call.feeds {
    every at in feed.span.from..feed.span.to {
      shown.list.any(pin => pin.span.has(at))
        or any segment in all { segment.span.has(at) and motion.is_lit(segment.moves) }
    }
  }

  prove every feed in video.call.feeds {
    every at in feed.span.from..feed.span.to {
      is_lit(tiles, at) or any pin in shown.list { pin.span.has(at) }
    }
  }

  proof recorded_moments_are_lit(tiles, kept, video, recorded, demo.overrides.pins, shown)
  DemoTracks { title: demo.name(), length_ms: video.kept.length(), kept, tiles }
}

fn ranges_of(kept: Kept) -> List<KeptRange> {
  claim are_written(result, kept)

  kept.ranges.map(it => KeptRange { from_ms: it.from, to_ms: it.to(), source_ms: it.source.from })
}

spec fn KeptRange.has(self, at: Int) -> Bool { @from_ms <= at < @to_ms }

spec fn KeptRange.source_of(self, at: Int) -> Int { @source_ms + at - @from_ms }

spec fn is_kept(kept: [KeptRange], recorded: Int) -> Bool {
  any range in kept { range.source_ms <= recorded < range.source_of(range.to_ms) }
}

// The ranges fill the finished video, and each was recorded after the one before.
spec fn are_end_to_end(kept: [KeptRange], length: Time) -> Bool {
  length == (kept.last()?.to_ms else 0) and every j, range in kept {
    range.from_ms == (if j == 0 { 0 } else { kept[j - 1].to_ms })
      and range.from_ms < range.to_ms
      and every i in 0..j { kept[i].source_of(kept[i].to_ms) < range.source_ms }
  }
}

spec fn TileTrack.source(self) -> Source { Source { person: @person, kind: @kind } }

spec fn Placement.rect(self) -> Rect { Rect { x: @x, y: @y, width: @width, height: @height } }

// While any tile holds, they all do, and no two overlap.
spec fn are_held_apart(tiles: [TileTrack]) -> Bool {
  every tile in tiles {
    every other in tiles {
      every a in tile.spans {
        every b in other.spans {
          if a.easing is :hold and a.from_ms < b.to_ms and b.from_ms < a.to_ms {
            b.easing is :hold
              and b.start == b.end
              and ((a == b and tile.source() == other.source())
                or are_apart(a.start.rect(), b.start.rect()))
          }
        }
      }
    }
  }
}

// One tile is opaque at that moment, or two have opacities that add up to a whole.
spec fn is_lit(tiles: [TileTrack], at: Int) -> Bool {
  any tile in tiles {
    any a in tile.spans {
      a.from_ms <= at < a.to_ms and any other in tiles {
        any b in other.spans { make_a_whole(a, b) }
      }
    }
  }
}

spec fn make_a_whole(a: TileSpan, b: TileSpan) -> Bool {
  is_a_fade = a.start.opacity + b.start.opacity == 100 and a.end.opacity + b.end.opacity == 100
  (a.start.opacity == 100 and a.end.opacity == 100)
    or (is_a_fade and a.from_ms == b.from_ms and a.to_ms == b.to_ms)
}

fn tiles_of(all: [Segment]) -> List<TileTrack> {
  // The export has just what the preview has.
  claim adds_nothing(result, all)
  claim leaves_nothing_out(result, all)

  var by_source = Map<Source, List<TileSpan>>()
  for done, segment in all {
    invariant every source, spans in by_source {
      every span in spans { is_from(span, source, all) }
    }

    invariant every i in 0..done { is_filed(all[i], all[i].moves.size, by_source) }

    for layer, move in segment.moves {
      invariant every source, spans in by_source {
        every span in spans { is_from(span, source, all) }
      }

      invariant every i in 0..done { is_filed(all[i], all[i].moves.size, by_source) }
      invariant is_filed(segment, layer, by_source)

      by_source.get_or_insert(move.source, []).push(TileSpan {
        from_ms: segment.span.from,
        to_ms: segment.span.to,
        easing: if segment.is_settled { :hold } else { :smoothstep },
        layer,
        start: placement_of(move.start),
        end: placement_of(move.end),
      })
    }
  }

  by_source.map((source, spans) => TileTrack { person: source.person, kind: source.kind, spans })
}

spec fn adds_nothing(tiles: [TileTrack], all: [Segment]) -> Bool {
  every tile in tiles {
    every span in tile.spans { is_from(span, tile.source(), all) }
  }
}

spec fn is_from(span: TileSpan, source: Source, all: [Segment]) -> Bool {
  any segment in all { describes(span, source, segment) }
}

spec fn leaves_nothing_out(tiles: [TileTrack], all: [Segment]) -> Bool {
  every segment in all {
    every layer, move in segment.moves {
      any tile in tiles {
        tile.source() == move.source and has_layer(tile.spans, move.source, segment, layer)
      }
    }
  }
}

spec fn has_layer(spans: [TileSpan], source: Source, segment: Segment, layer: Int) -> Bool {
  any span in spans { span.layer == layer and describes(span, source, segment) }
}

spec fn describes(span: TileSpan, source: Source, segment: Segment) -> Bool {
  move = segment.moves.get(span.layer) else return false
  span.from_ms == segment.span.from
    and span.to_ms == segment.span.to
    and (span.easing is :hold) == segment.is_settled
    and source == move.source
    and move.start == Pose { rect: span.start.rect(), opacity: span.start.opacity }
    and move.end == Pose { rect: span.end.rect(), opacity: span.end.opacity }
}

fn placement_of(pose: Pose) -> Placement {
  Pose { rect, opacity } = pose
  Placement { x: rect.x, y: rect.y, width: rect.width, height: rect.height, opacity }
}

fn as_csv(document: Document) -> Text {
  var writer = csv.Writer.for_people(',')
  for name in csv_header.split(',') { writer.write_cell(name) }

  writer.end_row()
  for demo in document.demos {
    for tile in demo.tiles {
      names: List<Text> = [demo.title, tile.person, tile.kind.name]
      for span in tile.spans { writer.write_row((copy names) + span.cells()) }
    }
  }

  writer.take_text()
}

fn as_edit_list(document: Document) -> Text {
  var writer = csv.Writer.for_people(',')
  writer.write_row(["demo", "from_ms", "to_ms", "source_ms"])
  for demo in document.demos {
    for range in demo.kept {
      writer.write_row([demo.title, "{range.from_ms}", "{range.to_ms}", "{range.source_ms}"])
    }
  }

  writer.take_text()
}

fn TileSpan.cells(self) -> List<Text> {
  timing: List<Text> = ["{@from_ms}", "{@to_ms}", @easing.name, "{@layer}"]
  timing + @start.cells() + @end.cells()
}

fn Placement.cells(self) -> List<Text> {
  [@x, @y, @width, @height, @opacity].map(number => "{number}")
}

// Keeps letters of any language and digits, and puts dashes between the words.
pub fn file_name(title: Str, format: Format) -> Text {
  spaced = title.lower_ascii().bytes.map(byte => {
    if byte >= 128 or byte is 'a'..='z' | '0'..='9' { byte } else { u8(' ') }
  })

  words = "{spaced.utf8_lossy()} {format.contents}"
  "{words.words().list().join("-")}.{format.extension}"
}
