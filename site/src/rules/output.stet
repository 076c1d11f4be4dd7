// Writes each tile's rectangle over time, for whatever will composite the videos.
import csv
import json { Json }
import ./call { Kind, Source }
import ./library { Demo }
import ./log
import ./motion { Pose }
import ./seats { frame_height, frame_width }
import ./span { Time }
import ./track

pub table Format | label: Str {
  json           | "JSON"
  csv            | "CSV"
}

type Easing = hold | smoothstep

// `opacity` is a percentage.
data Placement { x: Int, y: Int, width: Int, height: Int, opacity: Int }

// A tile is hidden outside its spans. One with a higher `layer` is painted later.
data TileSpan {
  from_ms: Time,
  to_ms: Time,
  easing: Easing,
  layer: Size,
  start: Placement,
  end: Placement,
}

data TileTrack { person: Text, kind: Kind, spans: List<TileSpan> }
data DemoTracks { title: Text, length_ms: Time, tiles: List<TileTrack> }
data Document { frame_width: Int, frame_height: Int, demos: List<DemoTracks> }
Document is Json

const csv_header = "demo,person,kind,from_ms,to_ms,easing,layer,x,y,width,height,opacity,end_x,end_y,end_width,end_height,end_opacity"

pub fn write(demos: [Demo], format: Format) -> Text {
  document = Document { frame_width, frame_height, demos: demos.map(tracks_of) }
  match format {
    :json => json.pretty(json.encode(document))
    :csv => as_csv(document)
  }
}

fn tracks_of(demo: Demo) -> DemoTracks {
  call = log.read(demo.log).call
  clips = track.build(call, demo.pace, demo.overrides.pins)
  var by_source = Map<Source, List<TileSpan>>()
  for segment in motion.segments(call, clips, demo.pace.glide) {
    for layer, move in segment.moves {
      by_source.get_or_insert(move.source, []).push(TileSpan {
        from_ms: segment.span.from,
        to_ms: segment.span.to,
        easing: if segment.is_settled { :hold } else { :smoothstep },
        layer,
        start: placement_of(move.start),
        end: placement_of(move.end),
      })
    }
  }

  tiles =
    by_source.map((source, spans) => TileTrack { person: source.person, kind: source.kind, spans })
  DemoTracks { title: demo.name(), length_ms: track.end_of(clips), tiles }
}

fn placement_of(pose: Pose) -> Placement {
  Pose { rect, opacity } = pose
  Placement { x: rect.x, y: rect.y, width: rect.width, height: rect.height, opacity }
}

fn as_csv(document: Document) -> Text {
  var writer = csv.Writer.for_people(',')
  for name in csv_header.split(',') { writer.write_cell(name) }

  writer.end_row()
  for demo in document.demos {
    for tile in demo.tiles {
      names: List<Text> = [demo.title, tile.person, tile.kind.name]
      for span in tile.spans { writer.write_row((copy names) + span.cells()) }
    }
  }

  writer.take_text()
}

fn TileSpan.cells(self) -> List<Text> {
  timing: List<Text> = ["{@from_ms}", "{@to_ms}", @easing.name, "{@layer}"]
  timing + @start.cells() + @end.cells()
}

fn Placement.cells(self) -> List<Text> {
  [@x, @y, @width, @height, @opacity].map(number => "{number}")
}

// Keeps letters of any language and digits, and puts dashes between the words.
pub fn file_name(title: Str, format: Format) -> Text {
  spaced = title.lower_ascii().bytes.map(byte => {
    if byte >= 128 or byte is 'a'..='z' | '0'..='9' { byte } else { u8(' ') }
  })

  words = "{spaced.utf8_lossy()} layouts"
  "{words.words().list().join("-")}.{format.name}"
}
