// The preview: the frame as it is at the playhead.
import ../rules/call { Source }
import ../rules/motion { Pose }
import ../rules/seats { frame_height, frame_width }
import ../state/editor
import ../state/playback
import ./art

pub view Stage() {
  live at = editor.video.kept.finished_time(playback.shown_at)
  live segment = editor.segments.first_where(it => it.span.has(@at))

  <div class="surround">
    <div class="stage" class.playing={playback.is_playing} role="group" aria-label="Preview">
      if playback.trim is not none {
        <p>"Trimmed"</p>
      } else if @segment is some(segment) {
        for move in segment.moves key move.source {
          <Tile source={move.source} pose={move.pose_at(@at, segment.span)}/>
        }
        if segment.moves.is_empty() { <p>"Nobody is on screen."</p> }
      } else {
        <p>"Paste a log of who joined, spoke and shared, and its layouts will appear here."</p>
      }
    </div>
  </div>
}

view Tile(source: Source, pose: Pose) {
  live is_speaking = source.kind is :face
    and editor.call.speech.any(it => it.span.has(playback.shown_at) and it.person == source.person)

  <div
    class="tile"
    class.speaking={@is_speaking}
    style.--hue={art.hue_of(source.person)}
    style.left="{percent(pose.rect.x, frame_width)}%"
    style.top="{percent(pose.rect.y, frame_height)}%"
    style.width="{percent(pose.rect.width, frame_width)}%"
    style.height="{percent(pose.rect.height, frame_height)}%"
    style.opacity="{pose.opacity}%"
  >
    match source.kind {
      :face => <art.Portrait person={source.person} is_speaking={@is_speaking}/>
      :screen => <art.Slides at={playback.shown_at}/>
    }
    <span>{source.label()}</span>
  </div>
}

fn percent(part: Int, whole: Int) -> F64 { F64(part) * 100.0 / F64(whole) }
