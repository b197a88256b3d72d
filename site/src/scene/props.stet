// The things on a site. Each is drawn to fill the blocks that the rules give it.
import ../rules/cover { Span }
import ../rules/ground { Prop, hand }

pub view PropPicture(prop: Prop) {
  match prop {
    :truck => <Truck/>
    :barrow(x) => <g class="barrow" transform="translate({x} 0)"><Barrow/></g>
    :post(x, height) => <g class="post" transform="translate({x} {-height})">
      <Post height={height}/>
    </g>
    :lamp(x, height) => <g class="lamp" transform="translate({x} {-height})">
      <Lamp height={height}/>
    </g>
    :sign(x, height) => <g class="sign" transform="translate({x} {-height})">
      <Sign height={height}/>
    </g>
  }
}

view Truck() {
  <g class="truck">
    <rect x="-24" y="-48" width="346" height="22" rx="6" fill="#2c3440"/>
    <path d="M-30-40v-66l34-68q5-11 18-11h93q10 0 10 10v135Z" fill="#f08a24"/>
    <path d="M-10-112l27-54h52v54ZM80-166h30v54H80Z" fill="#d8eef7"/>
    <rect x="-32" y="-84" width="14" height="18" rx="4" fill="#fff1b8"/>
    <rect x="129" y="-100" width="201" height="58" rx="5" fill="#d9731a"/>
    <text class="lettering" x="229" y="-73" font-size="19" fill="#fff6e6">"DRIP & SONS"</text>
    for x in [40, 255] {
      <circle cx={x} cy="-26" r="33" fill="#232932"/>
      <circle cx={x} cy="-26" r="14" fill="#c3cad3"/>
    }
  </g>
}

view Barrow() {
  <rect x="-62" y="-2" width="124" height="9" rx="2" fill="#c99a5b"/>
  <path d="M-38-18L50-46L84-62M30-38L38-2" class="tubing"/>
  <path d="M-58-75H56L38-34H-24Z" fill="#2f8f6b"/>
  <path d="M-14-52a9 7 0 1 0 0-1ZM20-46a5 4 0 1 0 0-1Z" fill="#9a5426"/>
  <rect x="-61" y="-77" width="120" height="8" rx="4" fill="#1f6c50"/>
  <circle cx="-38" cy="-19" r="18" fill="#232932"/>
  <circle cx="-38" cy="-19" r="7" fill="#e5533d"/>
}

view Post(height: F64) {
  <rect
    x="-8"
    width="16"
    height={height + 4.0}
    rx="3"
    fill="#fdf8ee"
    stroke="#0003"
    stroke-width="2"
  />
  <path d="M0 0V{height}" stroke="#e0452f" stroke-width="16" stroke-dasharray="26"/>
}

view Lamp(height: F64) {
  <path d="M-88 22h44l-6 12h-32Z" fill="#ffe08a"/>
  <path d="M0 {height}V30Q0 7-24 7H-60" fill="none" stroke="#323d4d" stroke-width="14"/>
  <path d="M-110 24q4-24 30-24h30q22 0 26 24Z" fill="#323d4d"/>
  <rect x="-13" y={height - 70.0} width="26" height="74" rx="5" fill="#323d4d"/>
}

view Sign(height: F64) {
  <rect x="-7" width="14" height={height + 4.0} fill="#596575"/>
  <rect
    x="-63"
    y="2"
    width="126"
    height="86"
    rx="9"
    fill="#ffce3a"
    stroke="#2c3440"
    stroke-width="5"
  />
  <text class="lettering" y="42" font-size="30" fill="#2c3440">"WET"</text>
  <text class="lettering" y="68" font-size="21" fill="#2c3440">"CEMENT"</text>
}

// She stands on the truck, with her hand where the rules launch the umbrella from.
pub view Thrower(is_holding: Bool) {
  <g transform="translate({hand.x - 64.0} -100)" stroke-linecap="round" fill="none">
    <path d="M-14-5L-4-56M18-5L6-56" stroke="#2b4470" stroke-width="17"/>
    <path d="M-20-4h14M14-4h16" stroke="#3a2a1e" stroke-width="10"/>
    <path d="M-10-104L-32-82L-16-64" stroke="#2b4470" stroke-width="12"/>
    <g class="arm" class.lowered={not is_holding}>
      <path d="M8-104L40-110L60-135" stroke="#2b4470" stroke-width="12"/>
      <circle cx="63" cy="-139" r="8" fill="#c98a5e"/>
    </g>
    <rect x="-18" y="-114" width="38" height="62" rx="11" fill="#d7e830"/>
    <path d="M-17-72h36M-17-86h36" stroke="#fdf8ee" stroke-width="5" stroke-linecap="butt"/>
    <path d="M-12-134q-16 4-14 22" stroke="#3a2a1e" stroke-width="9"/>
    <circle cx="1" cy="-130" r="16" fill="#c98a5e"/>
    <circle cx="9" cy="-130" r="2.2" fill="#232932"/>
    <path d="M-17-136a18 19 0 0 1 36 0h7v4h-43Z" fill="#fdf8ee"/>
  </g>
}

// The wet concrete, in its wooden form.
pub view Concrete(path: Span) {
  <rect x={path.from - 9} y="-20" width={path.length() + 18} height="84" rx="3" fill="#b98a50"/>
  <rect class="concrete" x={path.from} y="-14" width={path.length()} height="66" fill="#c9cdd0"/>
  <path
    d="M{path.from + 20} 4H{path.to - 20}M{path.to - 50} 32H{path.from + 20}"
    stroke="#fff7"
    stroke-width="3"
    stroke-linecap="round"
    stroke-dasharray="90 50 24 110"
  />
}

// It flies from the cab, and stands straighter out in a stronger wind.
pub view Windsock(wind: F64) {
  droop = (80.0 - wind.abs() * 1.1).clamp(0.0, 80.0)

  <path d="M62-185v-130" stroke="#596575" stroke-width="5" stroke-linecap="round"/>
  <g transform="translate(62 -304) scale({if wind < 0.0 { -1 } else { 1 }} 1) rotate({droop})">
    <g class="sock">
      <path d="M4-14L84-6V6L4 14Z" fill="#e0452f"/>
      <path d="M22-12.2L38-10.6V10.6L22 12.2ZM54-9L69-7.5V7.5L54 9Z" fill="#fdf8ee"/>
    </g>
  </g>
}
