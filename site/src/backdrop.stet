// The parts of the picture that never change: a harbor inn at spring tide, cut open like a doll's
// house. The inn is centered on x = 0, and the rest reaches far enough to fill any window.

pub view Backdrop() {
  <Paints/>
  <Sky/>
  <Street/>
  <Harbor/>
  <Oddments/>
  <Roof/>
  <Hall/>
  <Vault/>
}

view Paints() {
  <defs>
    <linearGradient id="sky" gradientUnits="userSpaceOnUse" x1="0" y1="-160" x2="0" y2="220">
      <stop offset="0" stop-color="#0c1420"/>
      <stop offset="1" stop-color="#2b4468"/>
    </linearGradient>
    <linearGradient id="sea" x1="0" y1="0" x2="0" y2="1">
      <stop offset="0" stop-color="#1d6379"/>
      <stop offset="1" stop-color="#0d2436"/>
    </linearGradient>
    <radialGradient id="lamplight">
      <stop offset="0" stop-color="#ffcf7a" stop-opacity="0.5"/>
      <stop offset="1" stop-color="#ffcf7a" stop-opacity="0"/>
    </radialGradient>
    <radialGradient id="moonlight">
      <stop offset="0" stop-color="#dfeaff" stop-opacity="0.35"/>
      <stop offset="1" stop-color="#dfeaff" stop-opacity="0"/>
    </radialGradient>
    <pattern id="stones" width="52" height="40" patternUnits="userSpaceOnUse">
      <path
        d="M 0 1 H 52 M 0 21 H 52 M 12 1 V 21 M 38 21 V 41"
        stroke="#0b111a"
        stroke-opacity="0.4"
        stroke-width="2"
      />
    </pattern>
    <pattern id="slates" width="22" height="14" patternUnits="userSpaceOnUse">
      <path d="M 0 2 A 11 11 0 0 0 22 2" fill="none" stroke="#161d2e" stroke-width="1.5"/>
    </pattern>
  </defs>
}

view Sky() {
  <rect x="-1600" y="-900" width="3200" height="1300" fill="url(#sky)"/>
  for i in 1..110 {
    // Large strides that wrap around scatter the stars.
    <circle
      cx={i * i * 137 % 1900 - 950}
      cy={150 - i * 89 % 520}
      r={0.7 + F64(i % 3) * 0.35}
      fill="#dfeaff"
      opacity="0.6"
    />
  }
  <circle cx="372" cy="58" r="95" fill="url(#moonlight)"/>
  <circle cx="372" cy="58" r="25" fill="#f2f0df"/>
  <g fill="#dcd9c4">
    <circle cx="364" cy="51" r="6"/>
    <circle cx="381" cy="66" r="4"/>
    <circle cx="380" cy="47" r="2.5"/>
  </g>
}

view Street() {
  for i in 0..10 {
    top = 52 + i * 23 % 37
    <g transform="translate({-430 - i * 104} {top})">
      <path d="M 0 110 V 18 L 48 -20 L 66 -6 V -22 H 77 V 3 L 96 18 V 110 Z" fill="#16233a"/>
      <rect x={20 + i % 2 * 40} y="30" width="14" height="19" rx="2" fill="#e9b35f" opacity="0.6"/>
    </g>
  }
  <rect x="-1600" y="146" width="1340" height="254" fill="#171a22"/>
  <rect x="-1600" y="146" width="1340" height="9" fill="#343b4b"/>
  for i in 1..60 {
    <ellipse
      cx={-290 - i * i * 53 % 900}
      cy={172 + i * 71 % 220}
      rx={4 + i % 5 * 2}
      ry={3 + i % 3}
      fill="#21252f"
    />
  }
  <path
    d="M -272 52 H -324 M -272 70 L -292 52 M -316 52 v 8 M -296 52 v 8"
    stroke="#0b111a"
    stroke-width="3"
  />
  <rect
    x="-324"
    y="60"
    width="36"
    height="32"
    rx="4"
    fill="#7c2f2a"
    stroke="#e9b35f"
    stroke-width="1.5"
  />
  <path
    d="M -306 66 v 20 M -311 71 h 10 M -315 79 q 9 14 18 0"
    fill="none"
    stroke="#f6ead2"
    stroke-width="2"
  />
}

view Harbor() {
  <path d="M 470 216 Q 540 178 620 184 T 860 172 T 1600 190 V 216 Z" fill="#16233a"/>
  <circle cx="592" cy="116" r="46" fill="url(#lamplight)"/>
  <path d="M 580 186 L 585 124 H 599 L 604 186 Z" fill="#aeb9cc"/>
  <path d="M 583.5 142 h 17 l 1.2 14 h -19.4 Z M 582 110 L 592 100 L 602 110 Z" fill="#8d3b36"/>
  <rect x="586" y="110" width="12" height="14" fill="#ffe1a1"/>
  <g transform="translate(462 214)">
    <path d="M 2 -14 V -76 L 38 -18 Z M -3 -18 V -64 L -28 -18 Z" fill="#8795ad"/>
    <path d="M -38 -13 H 44 L 32 4 H -28 Z" fill="#5a3428"/>
  </g>
  <rect x="260" y="214" width="1340" height="186" fill="url(#sea)"/>
  for i in 0..26 {
    <path
      d="M {300 + i * i * 61 % 640} {220 + i * 7 % 36} h {14 + i % 4 * 8}"
      stroke="#bfe9f2"
      stroke-opacity="0.22"
      stroke-width="1.5"
    />
  }
}

// A buried chest under the street, and a shoal that's waiting to be let in.
view Oddments() {
  <g transform="translate(-430 300) rotate(-9)" stroke="#7d6533" stroke-width="3">
    <path d="M -30 20 V -8 Q -30 -22 -14 -22 H 14 Q 30 -22 30 -8 V 20 Z" fill="#3d2a1e"/>
    <path d="M -30 -4 H 30 M -17 -22 V 20 M 17 -22 V 20 M 0 -8 v 12"/>
  </g>
  for i in 0..7 {
    <path
      transform="translate({326 + i * 27} {276 + i * i * 17 % 64})"
      d="M 0 0 q 11 -9 23 -1 l 7 -5 v 12 l -7 -5 q -12 8 -23 -1"
      fill="#5fa9ba"
      opacity="0.45"
    />
  }
}

view Roof() {
  <rect x="140" y="-136" width="38" height="70" fill="#5b3a33"/>
  <rect x="135" y="-142" width="48" height="9" fill="#3e2926"/>
  <path d="M -296 14 L -214 -96 H 214 L 296 14 Z" fill="#2b3550"/>
  <path d="M -296 14 L -214 -96 H 214 L 296 14 Z" fill="url(#slates)"/>
  for x in [-130, 0, 130] {
    <path
      d="M {x - 20} -18 v -32 l 20 -18 l 20 18 v 32 Z"
      fill="#e9b35f"
      stroke="#1a1410"
      stroke-width="5"
    />
    <path d="M {x} -66 v 48 M {x - 20} -40 h 40" stroke="#1a1410" stroke-width="3"/>
  }
}

view Hall() {
  <rect x="-272" y="10" width="544" height="136" fill="#3a2419"/>
  <rect x="-260" y="20" width="520" height="120" fill="#c98b4e"/>
  <rect x="-260" y="106" width="520" height="34" fill="#96592f"/>
  <path d="M -260 106 H 260" stroke="#6e3f22" stroke-width="3"/>
  <path
    d="M -252 140 V 72 a 18 18 0 0 1 36 0 V 140 Z"
    fill="#1b2a44"
    stroke="#5a3420"
    stroke-width="4"
  />
  for x in [-120, 20, 160] {
    <rect
      x={x - 19}
      y="50"
      width="38"
      height="42"
      fill="#24395b"
      stroke="#5a3420"
      stroke-width="4"
    />
    <path d="M {x} 50 v 42 M {x - 19} 71 h 38" stroke="#5a3420" stroke-width="2"/>
  }
  for x in [-185, -50, 90, 225] {
    <ellipse cx={x} cy="66" rx="35" ry="42" fill="url(#lamplight)"/>
    <path d="M {x} 20 v 36" stroke="#3a2419" stroke-width="1.5"/>
    <rect
      x={x - 5}
      y="56"
      width="10"
      height="14"
      rx="3"
      fill="#fff0bd"
      stroke="#3a2419"
      stroke-width="1.5"
    />
  }
  for i in 0..28 {
    sag = [0, 4, 7, 8, 7, 4, 0][i % 7]
    <path
      d="M {F64(i) * 18.5 - 257.0} {21 + sag} h 14 l -7 13 Z"
      fill="hsl({[4, 45, 175, 250][i % 4]} 58% 58%)"
    />
  }
}

view Vault() {
  <rect x="-274" y="146" width="548" height="254" fill="#4a5160"/>
  <rect x="-274" y="146" width="548" height="254" fill="url(#stones)"/>
  <rect x="-256" y="150" width="512" height="238" fill="#2b303c"/>
  <rect x="-256" y="150" width="512" height="238" fill="url(#stones)"/>
  <path
    d="M -256 215 Q -256 152 -170 152 H -256 Z M 256 215 Q 256 152 170 152 H 256 Z"
    fill="#1c2029"
  />
  <ellipse cx="-40" cy="250" rx="215" ry="135" fill="url(#lamplight)" opacity="0.55"/>
  <rect x="-276" y="139" width="552" height="13" fill="#54331f"/>
  <path d="M -276 140 H 276" stroke="#8a5a34" stroke-width="3"/>
  <path d="M -140 152 v 22" stroke="#0b111a" stroke-width="2"/>
  <circle cx="-140" cy="186" r="34" fill="url(#lamplight)"/>
  <path
    d="M -147 198 v -18 l 7 -7 l 7 7 v 18 Z"
    fill="#ffe6a6"
    stroke="#0b111a"
    stroke-width="2.5"
  />
  <Cask x={-222} y={360}/>
  <Cask x={-166} y={360}/>
  <Cask x={-194} y={312}/>
  <rect x="-256" y="244" width="74" height="5" fill="#54331f"/>
  for i in 0..5 {
    <path
      d="M {-250 + i * 13} 244 v -16 l 3 -4 v -7 h 3 v 7 l 3 4 v 16 Z"
      fill="hsl({[140, 30, 140, 350, 90][i]} 35% 34%)"
    />
  }
}

view Cask(x: Int, y: Int) {
  <g transform="translate({x} {y})">
    <circle r="26" fill="#5d3b24" stroke="#1c2029" stroke-width="4"/>
    <path d="M -8 -22 v 44 M 8 -22 v 44" stroke="#442a19" stroke-width="2"/>
    <circle cy="11" r="3" fill="#c79a4b"/>
  </g>
}
