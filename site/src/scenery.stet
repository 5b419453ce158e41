// The parts of the town that stand still. Each building is drawn up from the middle of its
// doorstep.
import ./routes

const house_plots = [
  (150, 111), (205, 111), (300, 111), (355, 111), (575, 111), (630, 111), (730, 111), (785, 111),
  (78, 256), (294, 401), (522, 401), (758, 401), (814, 401), (870, 401),
]

const tree_plots = [
  (22, 104), (252, 106), (408, 106), (528, 104), (681, 107), (845, 100), (880, 108), (915, 98),
  (944, 108), (62, 180), (98, 176), (222, 180), (742, 182), (898, 184), (868, 172), (680, 178),
  (64, 330), (96, 320), (214, 326), (218, 394), (62, 396), (282, 326), (450, 322), (512, 326),
  (552, 320), (682, 330), (744, 324), (790, 320), (846, 324), (900, 328),
]

pub view Scenery() {
  <rect class="sky" width={routes.width} height="100"/>
  <path class="cloud" d="M190 26h56m-40-9h26M590 20h64m-44-8h22M820 30h44"/>
  <path class="hills" d="M0 62Q110 20 250 58T520 52T780 50T960 40V100H0Z"/>
  <path class="grass" d="M0 84Q200 62 420 80T960 74V{routes.height}H0Z"/>
  <path class="curb" d={routes.streets}/>
  <rect class="square" x="410" y="130" width="188" height="136" rx="6"/>
  <path class="street" d={routes.streets}/>
  <path class="cobbles" d={routes.streets}/>
  <path class="pond" d="M92 362q-4-26 36-28t58 12q18 26-18 36t-76-20"/>
  <path class="ripple" d="M118 354h16m14 12h18m-14-20h10"/>
  for i, plot in tree_plots key i { <Tree x={plot.0} y={plot.1} shade={i % 2}/> }
  for i, plot in house_plots key i { <House x={plot.0} y={plot.1} paint={i % 4}/> }
  <Windmill/>
  <Church/>
  <Fountain/>
  <Hall x={172} y={256} width={116} paint={1} name="Post Office"/>
  <Hall x={820} y={256} width={140} paint={2} name="Library"/>
  <Hall x={396} y={401} width={124} paint={0} name="School"/>
  <Hall x={622} y={401} width={124} paint={3} name="The Blister Inn"/>
  <YourShop/>
  <NicksStall/>
}

view Tree(x: Int, y: Int, shade: Int) {
  <g transform="translate({x} {y})">
    <path class="trunk" d="M0 0V-14"/>
    <path class="leaves shade-{shade}" d="M-8-10a8 8 0 0 1-2-15a10 10 0 0 1 20 0a8 8 0 0 1-2 15z"/>
    <path class="blossom" d="M-6-20h0M3-27h0M7-16h0"/>
  </g>
}

view House(x: Int, y: Int, paint: Int) {
  <g class="paint-{paint}" transform="translate({x} {y})">
    <rect class="chimney" x="10" y="-54" width="7" height="18"/>
    <rect class="wall" x="-22" y="-32" width="44" height="32"/>
    <path class="roof" d="M-26-31L0-54L26-31Z"/>
    <rect class="door" x="-15" y="-20" width="11" height="20" rx="1"/>
    <rect class="pane" x="3" y="-22" width="12" height="11"/>
  </g>
}

view Hall(x: Int, y: Int, width: Int, paint: Int, name: Str) {
  live half = width / 2

  <g class="paint-{paint}" transform="translate({x} {y})">
    <rect class="wall" x={-@half} y="-52" width={width} height="52"/>
    <path class="roof" d="M{-@half - 4} -51l18-24H{@half - 14}l18 24Z"/>
    <text class="name" y="-36">{name}</text>
    <path class="door" d="M-9 0V-20a9 9 0 0 1 18 0V0Z"/>
    for left in [-50, -30, 18, 38] {
      <rect class="pane" x={left} y="-27" width="12" height="17"/>
    }
  </g>
}

view Windmill() {
  <g class="paint-0" transform="translate(78 111)">
    <path class="wall" d="M-20 0L-12-58H12L20 0Z"/>
    <path class="roof" d="M-15-57Q0-82 15-57Z"/>
    <rect class="door" x="-5" y="-17" width="10" height="17"/>
    <path
      class="sails"
      transform="translate(0 -60) rotate(25)"
      d="M0 0V-42h10v32H0M0 0H42v10H10V0M0 0V42h-10V10H0M0 0H-42v-10h32V0"
    />
  </g>
}

view Church() {
  <g class="paint-2" transform="translate(468 111)">
    <rect class="wall" x="-14" y="-36" width="54" height="36"/>
    <path class="roof" d="M-14-35V-54H32L44-35Z"/>
    <rect class="wall" x="-38" y="-66" width="28" height="66"/>
    <path class="roof" d="M-41-65L-24-102L-7-65Z"/>
    <circle class="pane" cx="-24" cy="-50" r="6"/>
    <path class="door" d="M-31 0V-16a7 7 0 0 1 14 0V0Z"/>
    <path class="pane" d="M0-10V-22a5 5 0 0 1 10 0V-10ZM20-10V-22a5 5 0 0 1 10 0V-10Z"/>
  </g>
}

view Fountain() {
  <g transform="translate(504 176)">
    <ellipse class="pond basin" rx="24" ry="10"/>
    <path class="spray" d="M0 0V-20M0-14q-8-14-13 8M0-14q8-14 13 8"/>
  </g>
}

view YourShop() {
  <g class="yours" transform="translate(338 256)">
    <rect class="chimney" x="-48" y="-114" width="12" height="26"/>
    <rect class="wall" x="-66" y="-74" width="132" height="74"/>
    <path class="roof" d="M-72-73l20-32H52l20 32Z"/>
    <rect class="signboard" x="-58" y="-69" width="116" height="20" rx="3"/>
    <text class="sign" y="-54">"YOUR SHOP"</text>
    <rect class="pane" x="-56" y="-42" width="72" height="32"/>
    for left in [-48, -16] {
      <path class="boot" d="M{left} -34h10v9q2 3 8 4t6 7h-25z"/>
    }
    <rect class="door" x="30" y="-42" width="24" height="42" rx="2"/>
    <circle class="sign" cx="35" cy="-20" r="1.8"/>
  </g>
}

view NicksStall() {
  <g class="nicks" transform="translate(648 256)">
    <rect class="wall" x="-42" y="-50" width="84" height="50"/>
    <rect class="signboard" x="-45" y="-70" width="90" height="20" rx="3"/>
    <text class="sign" y="-56">"Quick Nick"</text>
    <rect class="pane" x="-34" y="-38" width="68" height="24"/>
    <path class="awning" d="M-45-44H45"/>
    <path class="awning stripes" d="M-45-44H45"/>
  </g>
}
