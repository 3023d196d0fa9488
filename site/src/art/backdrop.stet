// What's behind the dog: the site on the left, the house cut open, and the garden. The house and
// the garden change places when his bed is moved. The scene is 1000 by 400.
import ../room { Room }

// Their edges as they're drawn below, which is how they stand while he's in the living room.
const house_left = 262
const house_right = 894
const garden_left = 880
const garden_right = 1000

// The building's frame gains a floor for each week that has gone by.
pub view SiteGround(floors: Int) {
  <path d="M0 250h26v-44h34v26h30v-50h40v68h36v-34h44v-22h56V320H0Z" fill="#33261f" opacity="0.07"/>
  <g fill="none" stroke="#a9715a" stroke-width="4" opacity="0.55">
    for floor in 0..floors {
      <path d="M14 {296 - 36 * floor}v-36h132v36M58 {296 - 36 * floor}v-36M102 {296 - 36 * floor}v-36"/>
    }
  </g>
  <path d="M0 292Q60 280 130 288T270 286V400H0Z" fill="#c9a678"/>
}

pub view Fence() {
  <rect y="376" width="270" height="24" fill="#b3aa9b"/>
  for i in 0..11 {
    <path
      d="M{24 * i} 380V320l11-8 11 8V380Z"
      fill={if i % 2 == 0 { "#5f8d82" } else { "#6a988c" }}
    />
  }
  <g transform="translate(150 322) rotate(-3)">
    <rect width="62" height="52" rx="2" fill="#fffcf4"/>
    <rect width="62" height="14" rx="2" fill="#f2b632"/>
    <text x="31" y="11" text-anchor="middle" font-size="11" font-weight="700" fill="#33261f">
      "NOTICE"
    </text>
    <path d="M8 23h46M8 30h38M8 37h44M8 44h28" stroke="#a89a88" stroke-width="2"/>
  </g>
}

// The garden is on the side of the house that's further from him, so a noise there is far off.
pub view HouseAndGarden(room: Room) {
  (garden_shift, house_shift) = if room == :kitchen {
    (house_left - garden_left, garden_right - house_right)
  } else {
    (0, 0)
  }

  <g class="garden" transform="translate({garden_shift} 0)"><Garden/></g>
  <g transform="translate({house_shift} 0)"><House room={room}/></g>
}

view Garden() {
  <rect x="968" y="170" width="16" height="170" fill="#8d6a4a"/>
  <circle cx="978" cy="130" r="64" fill="#7fa868"/>
  <circle cx="936" cy="168" r="34" fill="#8fb676"/>
  <path d="M880 300q20-26 44-8 24-22 46-2 16-12 30-2V340H880Z" fill="#6c9660"/>
  <rect x="880" y="326" width="120" height="74" fill="#a3c27e"/>
}

// The room that he's in is drawn wide enough for him, and the other gives way.
view House(room: Room) {
  inner_wall = if room == :kitchen { 388 } else { 768 }

  <LivingRoom right={inner_wall}/>
  <Kitchen left={inner_wall}/>
  if room == :kitchen { <Appliances/> } else { <Furnishings/> }
  <path d="M262 40h12V400h-12ZM{inner_wall - 6} 40h12V170h-12ZM882 40h12V400h-12Z" fill="#b5694d"/>
  <rect x={inner_wall - 3} y="170" width="6" height="230" fill="#f7f3e8"/>
  <path d="M240 46 290 0H866l50 46Z" fill="#6d4c47"/>
  <path d="M274 15H882M257 31H899" stroke="#5b3e3a" stroke-width="2"/>
}

view LivingRoom(right: Int) {
  <rect class="living-room" x="268" y="40" width={right - 268} height="360" fill="#d5e2d6"/>
  <rect x="268" y="326" width={right - 268} height="74" fill="#d9b489"/>
  <path
    d="M268 348H{right}M268 374H{right}M380 326v22M600 326v22M690 348v26M330 374v26M560 374v26"
    stroke="#c8a074"
    stroke-width="2"
  />
  <rect x="268" y="314" width={right - 268} height="12" fill="#f7f3e8"/>
  <rect x="300" y="76" width="52" height="42" fill="#fffcf4" stroke="#8d6a4a" stroke-width="4"/>
  <path d="M304 114l15-22 10 13 7-7 12 16Z" fill="#8fb3a4"/>
}

// These are only seen while he's in the living room.
view Furnishings() {
  <ellipse cx="450" cy="366" rx="172" ry="24" fill="#efdcc0"/>
  <rect
    x="520"
    y="84"
    width="128"
    height="116"
    rx="3"
    class="sky"
    stroke="#f7f3e8"
    stroke-width="8"
  />
  <path d="M584 84V200M520 142H648" stroke="#f7f3e8" stroke-width="4"/>
  <path
    d="M506 72h34C540 130 526 160 530 214H506ZM662 72H628C628 130 642 160 638 214h24Z"
    fill="#dd9a7c"
  />
  <path d="M498 72H670" stroke="#8d6a4a" stroke-width="4" stroke-linecap="round"/>
  <path d="M716 46V92" stroke="#6d5c4d" stroke-width="2"/>
  <path d="M694 116C694 86 738 86 738 116Z" fill="#f2c14e"/>
}

view Kitchen(left: Int) {
  <rect class="kitchen" x={left} y="40" width={888 - left} height="360" fill="#f6e7bf"/>
  <rect x={left} y="326" width={888 - left} height="74" fill="#ece4d2"/>
  <g stroke="#d8cdb6" stroke-width="2">
    <path d="M{left} 350H888M{left} 376H888"/>
    for tile in 0..(888 - left) / 31 { <path d="M{860 - 30 * tile} 326v74"/> }
  </g>
  <path d="M786 130H872" stroke="#8d6a4a" stroke-width="5" stroke-linecap="round"/>
  <path d="M794 127v-22h15v22ZM816 127V97h17v30Z" fill="#8fb3a4"/>
  <path d="M842 127c-6-20 28-20 22 0Z" fill="#dd7a4b"/>
  <path d="M808 132v22M844 132v18" stroke="#6d5c4d" stroke-width="3"/>
  <circle cx="808" cy="166" r="13" fill="#b9c2c9"/>
  <circle cx="844" cy="159" r="10" fill="#d29a6b"/>
}

// The washing machine, the kettle and the cupboards are only seen while he's in the kitchen.
view Appliances() {
  <rect x="400" y="232" width="84" height="96" rx="4" fill="#fbf8f0"/>
  <circle cx="442" cy="286" r="25" fill="#cfe0e6" stroke="#c5ccd3" stroke-width="6"/>
  <path d="M410 244h26M462 244h12" stroke="#c5ccd3" stroke-width="5" stroke-linecap="round"/>
  <rect x="486" y="232" width="124" height="96" fill="#b9cfc2"/>
  <path d="M548 236v90M538 250v14M558 250v14" stroke="#8fb3a4" stroke-width="3"/>
  <rect x="396" y="224" width="218" height="9" rx="3" fill="#a9805a"/>
  <path d="M474 224c-2-20 4-28 16-28s18 8 16 28ZM477 216l-13-15 4-3 12 9Z" fill="#dd7a4b"/>
  <path d="M480 199c0-16 20-16 20 0" fill="none" stroke="#6d5c4d" stroke-width="3"/>
  <rect x="520" y="76" width="150" height="58" rx="3" fill="#b9cfc2"/>
  <path d="M595 76v58M585 112v12M605 112v12" stroke="#8fb3a4" stroke-width="3"/>
}
