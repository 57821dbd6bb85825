// What moves in a frame, and what stands in front of it.
import ./scenes { Subject }

// Each subject is drawn around the middle of its own waterline.
pub view Afloat(subject: Subject) {
  <g class="afloat">
    match subject {
      :trawler => {
        <path
          d="M12-10V-42L36-15M12-42L-14-28V-35"
          fill="none"
          stroke="#2a2f3a"
          stroke-width="1.2"
        />
        <path d="M-24-9V-26H-4L-1-9Z" fill="#f6f1e7"/>
        <path d="M-21-20h16" stroke="#27465e" stroke-width="5" stroke-dasharray="4 2"/>
        <path d="M-34-11Q5-8 38-17L28 2H-30Z" fill="#c8402f"/>
      }
      :ferry => {
        <path d="M-22-28L-24-40H-12L-8-28Z" fill="#c8402f"/>
        <path d="M-48-10V-21H-38V-30H22L28-21H34L42-10Z" fill="#fbf8f1"/>
        <path d="M-33-25H20M-43-16H32" stroke="#27465e" stroke-width="3" stroke-dasharray="4 2"/>
        <path d="M-54-11H58L46 2H-50Z" fill="#1c3558"/>
      }
      :freighter => {
        <path d="M-60-10V-36H-42V-31H-45V-10Z" fill="#f6f1e7"/>
        <path d="M-40-14H50" stroke="#e0a03a" stroke-width="7" stroke-dasharray="17 1"/>
        <path d="M-40-22H32" stroke="#5aa6b8" stroke-width="7" stroke-dasharray="17 1"/>
        <path d="M-22-30H14" stroke="#e36a4e" stroke-width="7" stroke-dasharray="17 1"/>
        <path d="M-66-10H54L70-14L58 2H-62Z" fill="#9c3530"/>
      }
      :sailboats => {
        <g transform="translate(-58 -16) scale(0.55)"><Sailboat/></g>
        <g transform="translate(62 -12) scale(0.7)"><Sailboat/></g>
        <Sailboat/>
      }
      :iceberg => {
        <path d="M-62 2L-46-26L-28-32L-8-60L14-44L26-48L58 2Z" fill="#fff7f0"/>
        <path d="M-62 2L-46-26L-28-32L-8-60L-12-26L4 2ZM26-48L20-20L34 2H14L14-44Z" fill="#a9cbe6"/>
      }
      :whale => {
        <path
          fill="#1f2d3d"
          d="M-10 2Q-3-12-5-22Q-30-22-38-44Q-16-36-4-40L0-34L4-40Q16-36 38-44Q30-22 6-22Q5-10 13 2Z"
        />
        <ellipse cy="2" rx="24" ry="2.5" fill="white"/>
      }
      :nothing => {}
    }
  </g>
}

view Sailboat() {
  <path d="M0-58V-9H-24Q-16-36 0-58Z" fill="#fffaf0"/>
  <path d="M2-54Q22-34 24-9H2Z" fill="#f0b94a"/>
  <path d="M-26-7H29L20 2H-22Z" fill="#1c2a44"/>
}

pub view Mural() {
  <g class="mural" transform="translate(226 84)">
    <rect width="94" height="96" fill="#16666e"/>
    <rect x="-3" y="-4" width="97" height="5" fill="#171b26"/>
    <circle cx="58" cy="34" r="24" fill="#f5b942"/>
    <path d="M10 52Q36 24 66 50L84 36V68L66 56Q36 80 10 52Z" fill="#ef5d60"/>
    <circle cx="25" cy="49" r="3" fill="white"/>
  </g>
}

// `sway` runs from -1 to 1.
pub view Performer(sway: F64) {
  <g class="performer" transform="translate(52 182) rotate({2.5 * sway})">
    <path
      d="M-10-52L-26-40L-36-56M10-52L28-56L38-74"
      fill="none"
      stroke="#e9b23c"
      stroke-width="7"
      stroke-linecap="round"
      stroke-linejoin="round"
    />
    <path d="M-13 4V-20H13V4H3L0-12L-3 4Z" fill="#171b26"/>
    <path d="M-16-18L-13-55Q0-62 13-55L16-18Z" fill="#e9b23c"/>
    <circle cy="-68" r="9" fill="#c99672"/>
    <path d="M-10-70A10 11 0 0 1 10-70Z" fill="#c8402f"/>
  </g>
}
