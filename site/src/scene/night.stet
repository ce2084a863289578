// What's drawn over the room after dark. The lamp hangs in the middle, where a phone can see it.

pub view Night() {
  <rect y="-900" width="1200" height="1200" fill="#0b1240" opacity="0.74"/>
  <NightSky/>
  <path d="M640 44h40l300 236H340z" fill="#ffe2a0" opacity="0.16"/>
  <ellipse cx="660" cy="268" rx="310" ry="16" fill="#ffe2a0" opacity="0.16"/>
  <path d="M660 0v24" stroke="#0b0d1c" stroke-width="3"/>
  <circle cx="660" cy="45" r="9" fill="#fff6d6"/>
  <path d="M628 45q4-24 32-24t32 24z" fill="#2f7d5c"/>
  <path d="M627 45h66" stroke="#e2b35c" stroke-width="3" stroke-linecap="round"/>
}

view NightSky() {
  <g transform="translate(48 22)">
    <path d="M3 24h164v103H3z" fill="#18235a"/>
    <path d="M130 32a15 15 0 1 0 13 21 13 13 0 0 1-13-21z" fill="#fff6d6"/>
    <path
      d="M16 38h0M44 32h0M34 50h0M100 36h0M106 56h0M156 38h0"
      stroke="#fff6d6"
      stroke-width="2.5"
      stroke-linecap="round"
    />
    <path d="M3 127V78h19V60h20v30h16V44h8V30h5v14h9v52h20V70h26v18h14V62h27v65z" fill="#0b1030"/>
    <path
      d="M10 88h5M28 70h5M28 96h5M64 56h5M70 78h5M64 102h5M106 80h5M116 100h5M148 72h5M154 94h5"
      stroke="#f3cd6b"
      stroke-width="6"
    />
    <path d="M85 24v103" stroke="#241f3a" stroke-width="6"/>
  </g>
}
