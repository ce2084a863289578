// The walls, the floor and the furniture.

pub view Room(calendar: Str) {
  <rect y="172" width="1200" height="62" fill="#3f7470"/>
  for panel in 0..15 {
    <rect x={14 + panel * 80} y="186" width="56" height="34" rx="2" fill="#376865"/>
  }
  <rect y="168" width="1200" height="7" fill="#2b524f"/>
  <rect y="232" width="1200" height="48" fill="#8a5a3a"/>
  <rect y="229" width="1200" height="6" fill="#2b524f"/>
  <ellipse cx="450" cy="260" rx="250" ry="15" fill="#a8402f"/>
  <ellipse cx="450" cy="260" rx="226" ry="10" fill="none" stroke="#e2b35c" stroke-width="2"/>

  // He has worn a path in the rug.
  <ellipse cx="450" cy="261" rx="180" ry="4" fill="#bf6a54"/>
  <Skyline/>
  <SalesChart/>
  <Calendar day={calendar}/>
  <WallClock/>
  <Cabinet/>
}

view Skyline() {
  <g transform="translate(48 22)">
    <rect width="170" height="130" fill="#bfe0e3"/>
    <circle cx="128" cy="44" r="15" fill="#fff6d6"/>
    <path d="M0 130V78h22V60h20v30h16V44h8V30h5v14h9v52h20V70h26v18h14V62h30v68z" fill="#8fb7bf"/>
    <path d="M0 130v-26h34V88h24v24h30V98h32v16h20V92h30v38z" fill="#6b97a3"/>
    <path d="M0 5h170M0 13h170M0 21h170" stroke="#fbf3dc" stroke-width="6"/>
    <path d="M0 0h170v130H0zM85 24v106" fill="none" stroke="#6b4429" stroke-width="6"/>
    <rect x="-10" y="130" width="190" height="8" rx="2" fill="#57361f"/>
  </g>
}

view SalesChart() {
  <g transform="translate(566 44)">
    <rect width="104" height="78" fill="#fbf6e6" stroke="#6b4429" stroke-width="4"/>
    <path d="M8 28h88M8 44h88M8 60h88" stroke="#d9d0b5"/>
    <text x="52" y="18" text-anchor="middle" font-size="11" font-weight="bold" fill="#57361f">
      "SALES"
    </text>
    <path
      d="M10 44l16-14 14 14 12-6 16 22 9-5 19 50"
      fill="none"
      stroke="#c2372b"
      stroke-width="3"
      stroke-linejoin="round"
    />
    <path d="M89 103l11-4-1 13z" fill="#c2372b"/>
  </g>
}

view Calendar(day: Str) {
  <g transform="translate(962 48) rotate(2)">
    <path d="M14 0L30-14 46 0" fill="none" stroke="#57361f" stroke-width="1.5"/>
    <rect width="60" height="62" rx="2" fill="#fbf6e6"/>
    <rect width="60" height="18" rx="2" fill="#c2372b"/>
    <text x="30" y="13" text-anchor="middle" font-size="11" fill="#fbf6e6">"1957"</text>
    <text x="30" y="47" text-anchor="middle" font-size="18" font-weight="bold" fill="#2a2a30">
      {day.first_bytes(3).upper_ascii()}
    </text>
  </g>
}

view WallClock() {
  <g transform="translate(300 66)">
    <circle r="25" fill="#fbf6e6" stroke="#2a2a30" stroke-width="4"/>
    <path d="M0-21v4M0 21v-4M-21 0h4M21 0h-4" stroke="#2a2a30" stroke-width="2"/>
    <path d="M-12 0H0l6-16" fill="none" stroke="#2a2a30" stroke-width="3" stroke-linecap="round"/>
  </g>
}

view Cabinet() {
  <g transform="translate(1060 104)">
    <path
      d="M42-22C10-40 14-66 16-76c20 14 26 34 26 54C38-56 46-78 54-90c6 26 0 48-12 68c10-26 28-36 42-38-4 20-22 34-42 38z"
      fill="#4c8a4f"
    />
    <path d="M24-26h36L55 0H29z" fill="#b8562f"/>
    <rect width="86" height="146" rx="3" fill="#7d8b83"/>
    for drawer in 0..3 {
      <g transform="translate(8 {8 + drawer * 45})">
        <rect width="70" height="39" rx="2" fill="#95a39a"/>
        <rect x="24" y="8" width="22" height="9" fill="#fbf6e6"/>
        <rect x="22" y="24" width="26" height="4" rx="2" fill="#46514b"/>
      </g>
    }
    <path d="M14 54l2-11 26 3-1 8z" fill="#fffdf6"/>
  </g>
}
