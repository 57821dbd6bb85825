// One frame of a clip. It shows just the material that the clip's log has at that moment.
import ../rules/clips { Clip, Kind }
import ./scenes { Light }
import ./shores { Land }
import ./subjects { Afloat, Mural, Performer }

// `time` is in seconds from the start of the clip.
pub view Frame(clip: Clip, time: F64) {
  live scene = scenes.scene_of(clip.id)
  live second = time.floor().to_int_clamped(0, clip.length - 1)
  live shot = clip.layers.find_where(layer => layer.kind == :footage and layer.is_at(@second))
  live progress = time / F64(clip.length)

  (shore, light, subject) = @scene

  <svg class="frame {light.name}" viewBox="0 0 320 180" aria-hidden="true">
    if @shot is some(index) {
      // Each further camera is closer in.
      <g transform="translate(160 130) scale({1.0 + 0.5 * F64(index)}) translate(-160 -130)">
        <Sky light={light}/>
        <Land shore={shore} is_flat={clip.place.ends_with("Denmark")}/>
        <g transform="translate({-20.0 * @progress} 0)"><Ripples/></g>
        <g transform="translate({80.0 + 160.0 * @progress} {150.0 + (time * 1.6).sin()})">
          <Afloat subject={subject}/>
        </g>
      </g>
      if shows(clip, :artwork, @second) { <Mural/> }
      if shows(clip, :performance, @second) { <Performer sway={(time * 4.0).sin()}/> }
    } else {
      <rect width="320" height="180" fill="#22262b"/>
      <text x="160" y="94" text-anchor="middle" font-size="11" fill="#c3cad2">
        "No footage logged"
      </text>
    }
  </svg>
}

fn shows(clip: Clip, kind: Kind, second: Int) -> Bool {
  clip.layers.any(layer => layer.kind == kind and layer.is_at(second))
}

view Sky(light: Light) {
  if light is :night | :aurora {
    for i in 0..28 {
      <circle cx={i * 89 % 320} cy={i * i * 7 % 80} r="0.5" fill="white"/>
    }
  }
  match light {
    :aurora => {
      <g class="glow" fill="none">
        <path d="M-10 62C60 5 110 75 180 35S280 40 330 8" stroke="#4dffb0" stroke-width="17"/>
        <path d="M-10 42C60-15 110 55 180 15S280 20 330-12" stroke="#a56bff" stroke-width="9"/>
      </g>
    }
    :storm => <path
      d="M0 0V40Q35 58 70 40Q120 62 165 38Q215 56 250 32Q290 50 320 34V0Z"
      fill="#222d38"
    />
    else => {
      <circle class="sun" cx="200" cy="44" r="24" opacity="0.18"/>
      <circle class="sun" cx="200" cy="44" r="13"/>
    }
  }
}

view Ripples() {
  for i in 0..22 {
    <rect
      class="sun"
      x={i * 73 % 340}
      y={123 + i * 5 / 2}
      width={8 + i}
      height="0.7"
      opacity="0.3"
    />
  }
}
