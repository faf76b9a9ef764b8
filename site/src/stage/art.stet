// What each element of the mock page looks like. The shop sells soda.
import ../model/boxes { Area }
import ../model/part { Part }

pub view PlainBox(part: Part, area: Area) {
  <g class="art part-{part.name()}" transform="translate({area.left} {area.top})">
    <rect class="box" width={area.width} height={area.height} rx="8"/>
    <text class="selector" x="10" y="18">{part.selector()}</text>
  </g>
}

fn spot(part: Part) -> Area {
  boxes.shop_spot(part) else panic("only the shop's elements have pictures")
}

pub view Art(part: Part) {
  <g class="art part-{part.name()}" transform="translate({spot(part).left} {spot(part).top})">
    match part {
      :body | :own(_) => <Box part={part} radius={8}/>
      :header => <Header/>
      :nav => <Nav/>
      :menu => <Menu/>
      :main => <Main/>
      :banner => <Banner/>
      :sticker => <Sticker/>
      :card => <Card/>
      :glow => <circle class="box" cx="52" cy="52" r="52"/>
      :tooltip => <Tooltip/>
      :chat => <Chat/>
    }
  </g>
}

view Box(part: Part, radius: Int) {
  <rect class="box" width={spot(part).width} height={spot(part).height} rx={radius}/>
}

view Header() {
  <path class="box" d="M0 48V8a8 8 0 0 1 8-8h464a8 8 0 0 1 8 8v40z"/>
  <circle cx="28" cy="24" r="11" fill="#ffd84d"/>
  <circle cx="28" cy="24" r="7" fill="#ff6b6b"/>
  <text class="title white" x="46" y="30">"Pomelo"</text>
}

view Nav() {
  <Box part={:nav} radius={15}/>
  <text x="18" y="19">"Shop"</text>
  <text class="bold" x="80" y="19">"Flavors ▾"</text>
  <text x="166" y="19">"Stores"</text>
  <text x="236" y="19">"Cart"</text>
}

const flavors: List<Text> = [
  "Grapefruit", "Yuzu", "Blood orange", "Lime leaf", "Kumquat", "All flavors",
]

view Menu() {
  <Box part={:menu} radius={8}/>
  <rect x="6" y="6" width="120" height="25" rx="5" fill="white" opacity="0.55"/>
  for row, flavor in flavors key row {
    <text class="bold" x="15" y={23 + row * 27}>{flavor}</text>
  }
}

view Main() {
  <Box part={:main} radius={8}/>
  for row, width in [190, 210, 160, 200, 120] key row {
    <rect x="226" y={160 + row * 19} width={width} height="7" rx="3.5" fill="#d3c6aa"/>
  }
}

view Banner() {
  <Box part={:banner} radius={8}/>
  <text class="headline white" x="20" y="40">"Summer sale"</text>
  <text class="white" x="20" y="61">"Every crate, until Sunday"</text>
  for can in 0..5 {
    <rect
      x={238 + can * 37}
      y={20 + can % 2 * 10}
      width="24"
      height="44"
      rx="6"
      fill="white"
      opacity="0.25"
    />
  }
}

view Sticker() {
  <circle class="box" cx="36" cy="36" r="36"/>
  <circle cx="36" cy="36" r="30" fill="none" stroke="#8a6500" stroke-dasharray="2 4"/>
  <text class="title" x="36" y="42" text-anchor="middle">"−30%"</text>
}

view Card() {
  <Box part={:card} radius={8}/>
  <rect x="16" y="18" width="44" height="80" rx="9" fill="#fff8e6"/>
  <circle cx="38" cy="58" r="14" fill="#ffd84d"/>
  <text class="title" x="72" y="40">"Yuzu"</text>
  <text x="72" y="58">"12 cans, $18"</text>
  <rect x="72" y="72" width="84" height="26" rx="13" fill="#1c1b33"/>
  <text class="bold white" x="114" y="89" text-anchor="middle">"Add to cart"</text>
}

view Tooltip() {
  <path
    class="box"
    d="M7 0h134a7 7 0 0 1 7 7v38a7 7 0 0 1-7 7H84l-10 10-10-10H7a7 7 0 0 1-7-7V7a7 7 0 0 1 7-7z"
  />
  <text class="bold" x="12" y="21">"Back in stock!"</text>
  <text x="12" y="39">"Ships in two days"</text>
}

view Chat() {
  <Box part={:chat} radius={10}/>
  <text class="bold" x="14" y="24">"Need a hand?"</text>
  <rect x="14" y="38" width="96" height="24" rx="10" fill="white" opacity="0.8"/>
  <rect x="52" y="70" width="80" height="24" rx="10" fill="#1c1b33" opacity="0.7"/>
  <rect x="14" y="108" width="118" height="22" rx="11" fill="white"/>
}
