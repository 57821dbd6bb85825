// The land and the water. The waterline is at y = 118 in a frame of 320 by 180.
import ./scenes { Shore }

pub view Land(shore: Shore, is_flat: Bool) {
  if shore is :wharf | :lighthouse | :cliffs and not is_flat {
    <path
      class="far"
      d="M0 119V70L34 48L62 64L104 36L150 72L176 64L214 84L262 54L292 68L320 58V119Z"
    />
  } else {
    <path class="far" d="M0 119V102Q70 90 140 106T320 100V119Z"/>
  }
  <rect class="sea" y="118" width="320" height="62"/>
  <Skyline shore={shore}/>
  <g transform="translate(0 189) scale(1 -0.6)" opacity="0.22"><Skyline shore={shore}/></g>
}

view Skyline(shore: Shore) {
  <g class="near">
    match shore {
      :wharf => <Wharf/>
      :cranes => <Cranes/>
      :town => <Town/>
      :lighthouse => <Lighthouse/>
      :cliffs => <path d="M0 119V22L28 30L52 58L74 66L112 119ZM320 119V30L290 44L268 76L250 84L226 119Z"/>
      :forest => for i in 0..33 {
        <polygon points="{i * 10 - 8},119 {i * 10},{98 - i * i * 5 % 23} {i * 10 + 8},119"/>
      }
    }
  </g>
}

view Wharf() {
  for i in 0..11 {
    eaves = 97 - i * 7 % 11
    <g transform="translate({i * 20} 0)">
      <polygon
        class="paint coat-{i % 4}"
        points="0,116 0,{eaves} 9.5,{eaves - 12} 19,{eaves} 19,116"
      />
      <path class="windows" transform="translate(3 {eaves + 3})" d="M0 0h13M0 8h13M5-7h3"/>
    </g>
  }
  <rect y="115" width="236" height="4"/>
}

view Cranes() {
  for x in [24, 112, 236] {
    <path
      class="girders"
      transform="translate({x} 116)"
      d="M0 0V-48L12-70L24-48V0M-16-48H62L12-70L-16-48M0-24H24L0-48M48-48V-32"
    />
  }
  for i in 0..30 {
    <rect
      class="paint coat-{i * i % 7 % 4}"
      x={i * 7 % 20 * 16}
      y={109 - i / 20 * 7}
      width="15"
      height="6"
    />
  }
  <rect y="115" width="320" height="4"/>
}

view Town() {
  <path d="M92 100V80H99V70Q99 58 108 56V46H110V56Q119 58 119 70V80H126V100ZM248 100V76L253 46L258 76V100Z"/>
  for i in 0..16 {
    height = 18 + i * i * 3 % 13
    <g transform="translate({i * 20} {119 - height})">
      <rect width="20.5" height={height}/>
      <path class="windows" d="M3 6h13M3 13h13" opacity="0.55"/>
    </g>
  }
}

view Lighthouse() {
  <path d="M58 63L190 44V78Z" fill="#fff4d6" opacity="0.2"/>
  <path class="paint coat-2" d="M49 110L53 68H63L67 110Z"/>
  <path class="paint coat-0" d="M50.5 94L51.6 83H64.4L65.5 94ZM52 60L58 53L64 60Z"/>
  <rect x="54" y="60" width="8" height="7" fill="#ffe9a3"/>
  <path d="M50 66H66V69H50ZM0 119V102L30 106L76 108L92 113H138L146 119Z"/>
}
