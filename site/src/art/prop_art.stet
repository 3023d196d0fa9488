// The things to practice with, each drawn within about 30 units of the origin.
import ../props { Prop }

pub view PropArt(prop: Prop) {
  <g stroke="#33261f" stroke-width="2" stroke-linejoin="round" stroke-linecap="round">
    match prop {
      :teapot_lid => {
        <path d="M12 2C30-4 28 20 12 17M-14 8-28-2C-26 10-22 18-12 19" fill="none"/>
        <path d="M-11-2C-24 8-18 24-10 24H10C18 24 24 8 11-2Z" fill="#f4f1ea"/>
        <path d="M-17 12H17" stroke="#4f7fb5" stroke-width="3"/>
        <g transform="rotate(-16)">
          <circle cx="3" cy="-21" r="3" fill="#f2c14e"/>
          <path d="M-9-9C-7-21 13-21 15-9Z" fill="#7ba6d6"/>
        </g>
      }
      :stockpot_lid => {
        <path d="M-21 4h-7M21 4h7" stroke-width="4"/>
        <path d="M-21-3H21V18Q21 24 15 24H-15Q-21 24-21 18Z" fill="#b9c2c9"/>
        <g transform="rotate(-12)">
          <path d="M-3-19v-5h10v5" fill="none"/>
          <path d="M-21-10C-14-22 18-22 25-10Z" fill="#dd7a4b"/>
        </g>
      }
      :spoon_drawer => {
        for angle in [-22, 2, 24] {
          <g transform="translate({angle / 4} 8) rotate({angle})">
            <path d="M0 0V-18"/>
            <ellipse cy="-23" rx="4" ry="6" fill="#dfe5ea"/>
          </g>
        }
        <rect x="-26" y="2" width="52" height="22" rx="2" fill="#f0d9a8"/>
        <path d="M-8 13H8" stroke-width="4"/>
      }
      :oak_drawer => {
        <rect x="-23" y="-22" width="46" height="46" rx="2" fill="#8d5a34"/>
        <rect x="-18" y="7" width="36" height="12" fill="#b47b48"/>
        <rect x="-27" y="-13" width="54" height="16" rx="1" fill="#c9915a"/>
        <path d="M-12-5h.1M12-5h.1M0 13h.1" stroke-width="5"/>
      }
      :traffic_tape => {
        <Speaker color="#8fb3a4"/>
        <path d="M3 11V5l4-1 3-6h7l3 6 3 1v6Z" fill="#f4f1ea" stroke-width="1.5"/>
        <path d="M8 12h.1M18 12h.1" stroke-width="5"/>
      }
      :thunder_tape => {
        <Speaker color="#6f7bb3"/>
        <path d="M15-6 6 8h6l-2 11L21 3h-7l4-9Z" fill="#f2c14e" stroke-width="1.5"/>
      }
    }
  </g>
}

view Speaker(color: Literal) {
  <path d="M-14-11v-8h28v8" fill="none" stroke-width="3"/>
  <rect x="-28" y="-11" width="56" height="35" rx="5" fill={color}/>
  <circle cx="-12" cy="6.5" r="10.5" fill="#f4f1ea"/>
  <circle cx="-12" cy="6.5" r="3.5" fill="#33261f"/>
}
