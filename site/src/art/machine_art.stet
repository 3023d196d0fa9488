// The site's machines, each standing on the origin.
import ../machines { Machine }

const yellow: Literal = "#f2b632"
const orange: Literal = "#e2703a"
const iron: Literal = "#4b4f5a"
const steel: Literal = "#c5ccd3"

pub view MachineArt(machine: Machine) {
  <g stroke="#33261f" stroke-width="2" stroke-linejoin="round" stroke-linecap="round">
    match machine {
      :generator => <Generator/>
      :saw => <Saw/>
      :digger => <Digger/>
      :scaffolding => <Scaffolding/>
      :jackhammer => <Jackhammer/>
      :pile_driver => <PileDriver/>
    }
  </g>
}

view Generator() {
  <path d="M28-78v-24h12" fill="none" stroke={iron} stroke-width="7"/>
  <rect x="-54" y="-78" width="108" height="62" rx="7" fill={yellow}/>
  <path d="M-42-62h40M-42-52h40M-42-42h40M-42-32h40"/>
  <circle cx="27" cy="-54" r="11" fill="white"/>
  <path d="M27-54l5-6"/>
  for x in [-30, 30] { <circle cx={x} cy="-13" r="13" fill={iron}/> }
}

view Saw() {
  <g transform="translate(8 -66)">
    <circle r="33" fill={steel} stroke-width="5" stroke-dasharray="2 7"/>
    <circle r="6" fill={iron}/>
  </g>
  <path d="M-30-70A38 38 0 0 1 20-102L8-66Z" fill={orange}/>
  <path d="M-40-46-50 0M40-46 50 0M-45-20h90" stroke={iron} stroke-width="6"/>
  <rect x="-58" y="-54" width="116" height="11" rx="2" fill={orange}/>
  <rect x="38" y="-70" width="26" height="16" fill="#d9cdb8"/>
}

view Digger() {
  <path d="M-8-48-46-128-92-88" fill="none" stroke-width="16"/>
  <path d="M-8-48-46-128-92-88" fill="none" stroke={yellow} stroke-width="12"/>
  <path d="M-90-94C-116-84-112-54-86-50L-74-58-82-70Z" fill={iron}/>
  <path d="M-18-26V-92H20L30-62H58V-26Z" fill={yellow}/>
  <path d="M-10-84H15L22-60H-10Z" fill="#d7ecf3"/>
  <Tracks/>
}

view Scaffolding() {
  <g stroke="#6c7683" stroke-width="5" fill="none">
    <path d="M-60 0V-200M0 0V-200M60 0V-150"/>
    <path d="M-60 0 0-60-60-120 0-180M60-60 0-120" stroke-width="3"/>
  </g>
  for y in [-64, -124] {
    <rect x="-70" y={y} width="140" height="8" fill="#d9a15f"/>
  }
  <rect x="-70" y="-184" width="80" height="8" fill="#d9a15f"/>
}

view Jackhammer() {
  <path d="M10-86C60-90 30-10 70-4" fill="none" stroke={iron} stroke-width="4"/>
  <path d="M-4-46V-10L0 0 4-10V-46Z" fill={steel}/>
  <path d="M-32-112H32" stroke-width="9"/>
  <path d="M-14-120H14V-66L8-44H-8L-14-66Z" fill={orange}/>
  <path d="M-14-92H14M-14-82H14"/>
  <path d="M-42 0l8-14 14 4 4 10ZM16 0l6-12 14 2 4 10Z" fill="#b8b0a3"/>
}

view PileDriver() {
  <path d="M44-56-38-262M-38-262h-26v60" fill="none"/>
  <rect x="-48" y="-266" width="20" height="250" fill={yellow}/>
  for i in 0..10 {
    <path d="M-48 {-266 + 25 * i}l20 12-20 13" fill="none" stroke-width="1.5"/>
  }
  <rect x="-74" y="-112" width="20" height="112" fill="#b8b0a3"/>
  <rect class="hammer" x="-80" y="-206" width="32" height="58" rx="3" fill="#b0262f"/>
  <path d="M-28-26V-84H12L22-58H58V-26Z" fill={yellow}/>
  <path d="M-18-76H7L14-56H-18Z" fill="#d7ecf3"/>
  <Tracks/>
}

view Tracks() {
  <rect x="-40" y="-26" width="104" height="26" rx="13" fill={iron}/>
  for x in [-26, -1, 25, 50] { <circle cx={x} cy="-13" r="6" fill={steel}/> }
}
