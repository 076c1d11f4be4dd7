// Stand-ins for the video, which the page never sees: a portrait for each person, and some slides.
import ../rules/span { Time, second }
import ../state/editor

const hues = [25, 195, 305, 145, 255, 350, 110, 225]
const skins: [Literal] = ["#c68a62", "#f2c9a8", "#8d5a3c", "#e0ac82", "#6b4430"]
const hair_colors: [Literal] = ["#2b1b17", "#a8612f", "#17141c", "#4d3a2c", "#c9c4bf", "#d1a54f"]
const slide_length = 9 * second

// Someone who's pinned but no longer in the log has no place in it.
fn number_of(person: Str) -> Size { editor.call.people.find(person) else editor.call.people.size }

pub fn hue_of(person: Str) -> Int { hues[number_of(person) % hues.size] }

pub view Portrait(person: Str, is_speaking: Bool) {
  live number = number_of(person)
  live skin = skins[@number % skins.size]
  live hair = hair_colors[@number % hair_colors.size]

  <svg viewBox="0 0 320 180" aria-hidden="true">
    <rect class="wall" width="320" height="180"/>
    <Room number={@number}/>
    <g fill={@hair}>
      match @number % 4 {
        0 => <path d="M122 76c0-56 76-56 76 0l6 62h-88z"/>
        2 => <circle cx="160" cy="66" r="45"/>
        else => <ellipse cx="160" cy="66" rx="33" ry="31"/>
      }
    </g>
    <path class="shirt" d="M88 180c2-36 28-50 72-50s70 14 72 50z"/>
    <path fill={@skin} d="M148 108h24v23a12 11 0 0 1-24 0z"/>
    <path fill="black" opacity="0.14" d="M148 108h24v11q-12 8-24 0z"/>
    <ellipse fill={@skin} cx="160" cy="82" rx="29" ry="35"/>
    <path fill={@hair} d="M129 76c-3-44 65-44 62 0-5-8-10-13-14-19-12 8-34 6-48 19z"/>
    <g fill="#20161a">
      <circle cx="149" cy="83" r="2.6"/>
      <circle cx="171" cy="83" r="2.6"/>
      if is_speaking { <ellipse class="mouth" cx="160" cy="101" rx="6" ry="5"/> }
    </g>
    <g fill="none" stroke="#20161a" stroke-width="2" stroke-linecap="round">
      if not is_speaking { <path d="M152 99q8 6 16 0"/> }
      if @number % 4 == 3 { <path d="M140 77h17v13h-17zM163 77h17v13h-17zM157 82h6"/> }
    </g>
  </svg>
}

view Room(number: Size) {
  <g class="furniture">
    match number % 3 {
      0 => <path d="M26 24h28v34h-28zM58 24h28v34h-28zM26 62h28v34h-28zM58 62h28v34h-28z"/>
      1 => <path d="M228 78h74v5h-74zM236 48h9v28h-9zM248 42h10v34h-10zM261 52h8v24h-8z"/>
      else => <path d="M254 40h28l10 34h-48zM266 74h4v106h-4zM34 36h44v54h-44z"/>
    }
  </g>
}

pub view Slides(at: Time) {
  <svg viewBox="0 0 320 180" aria-hidden="true">
    <rect width="320" height="180" fill="#f6f4ee"/>
    <rect x="24" y="22" width="132" height="11" rx="3" fill="#2c3140"/>
    <rect x="24" y="39" width="84" height="5" rx="2.5" fill="#b9bbc4"/>
    <path
      d="M27 76h70M27 94h56M27 112h66M27 130h40"
      stroke="#d3d3d6"
      stroke-width="6"
      stroke-linecap="round"
    />
    <g class="figure" fill="none">
      match at / slide_length % 3 {
        0 => <path
          d="M156 148v-28M186 148v-48M216 148v-40M246 148v-68M276 148v-92"
          stroke-width="20"
        />
        1 => <path
          d="M136 136q22-70 44-34t44-10 36-4 32-30"
          stroke-width="5"
          stroke-linecap="round"
        />
        else => {
          <circle cx="220" cy="102" r="40" stroke-width="18" opacity="0.25"/>
          <path d="M220 62a40 40 0 1 1-40 40" stroke-width="18"/>
        }
      }
    </g>
  </svg>
}
