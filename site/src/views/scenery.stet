// The drawings in the monitor.

pub view Cafe() {
  <svg class="cafe" viewBox="0 0 480 200" preserveAspectRatio="xMidYMid slice" aria-hidden="true">
    <rect width="480" height="200" fill="#3b2b22"/>
    <rect y="142" width="480" height="58" fill="#2a1e18"/>
    <ShopWindow/>
    <Counter/>
    for x in [205, 275] { <Lamp x={x}/> }
  </svg>
}

view ShopWindow() {
  <rect x="22" y="34" width="140" height="98" rx="3" fill="#7d969b"/>
  <path d="M22 132V92h24V78h26v22h20V70h30v26h18V84h22v48z" fill="#627b82"/>
  <path d="M22 34h140v98H22zM92 34v98M22 64h140" fill="none" stroke="#241913" stroke-width="4"/>
  <path d="M42 118c-12-8-12-18-9-24 7 5 9 14 9 24 0-14 4-24 12-28 2 10-2 21-12 28z" fill="#3f6b4a"/>
  <path d="M33 117h18l-3 14H36z" fill="#a65b3a"/>
}

view Counter() {
  <path d="M322 66h140M322 96h66" stroke="#6b4a33" stroke-width="4"/>
  for i in 0..7 {
    <rect
      x={330 + i * 19}
      y={46 + i % 3 * 4}
      width="11"
      height={18 - i % 3 * 4}
      rx="2"
      fill="hsl({20 + i * 47 % 90} 28% 44%)"
    />
  }
  for x in [330, 349, 368] {
    <path transform="translate({x} 85)" d="M0 0h12v4a6 5 0 0 1-12 0z" fill="#c9b9a2"/>
  }
  <rect x="400" y="92" width="56" height="38" rx="5" fill="#8b8780"/>
  <path d="M407 108h42v18h-42z" fill="#34302c"/>
  <path d="M414 120h9v6h-9zM433 120h9v6h-9z" fill="#e4d7c3"/>
  <rect x="316" y="134" width="164" height="66" fill="#4a3324"/>
  <rect x="310" y="129" width="170" height="7" rx="2" fill="#86603f"/>
}

view Lamp(x: Int) {
  <g transform="translate({x} 0)">
    for radius in [54, 38, 22] { <circle cy="48" r={radius} fill="#ffcf7d" opacity="0.06"/> }
    <path d="M0 0v34" stroke="#17100c" stroke-width="1.5"/>
    <circle cy="47" r="5" fill="#ffe2a8"/>
    <path d="M-14 46a14 13 0 0 1 28 0z" fill="#c98a3b"/>
  </g>
}

const hairstyles: List<Literal> = [
  "M30 46a20 22 0 0 1 40 0c-8-2-16-7-20-13-4 6-12 11-20 13z",
  "M30 44a20 21 0 0 1 40 0c-10-8-30-8-40 0zM50 9a8 8 0 0 1 0 16 8 8 0 0 1 0-16z",
  "M30 40a20 17 0 0 1 40 0h9v4H30z",
  "M27 72V46a23 24 0 0 1 46 0v26h-7V48c-8-2-15-7-19-13-3 6-7 10-13 13v24z",
  "M29 48a9 9 0 0 1 1-16 11 11 0 0 1 14-10 11 11 0 0 1 17 2 10 10 0 0 1 11 13 8 8 0 0 1-1 11c-4-14-38-14-42 0z",
]

// A stand-in for a person. The same seed always gives the same one.
pub view Figure(seed: Int, is_obscured: Bool) {
  live hue = seed.floor_mod(360) * 199 % 360

  <svg class="figure" class.is-obscured={is_obscured} viewBox="0 0 100 120" aria-hidden="true">
    <path d="M6 120c0-28 14-42 44-42s44 14 44 42z" fill="hsl({@hue} 38% 52%)"/>
    <path d="M42 62h16v17a8 7 0 0 1-16 0z" fill="#c4b5a3"/>
    <g class="head">
      <ellipse cx="50" cy="48" rx="19" ry="22" fill="#dfd2c0"/>
      <path d={hairstyles[seed.floor_mod(hairstyles.size)]} fill="hsl({@hue} 14% 40%)"/>
      <path class="face" d="M43 50v2M57 50v2M45 60q5 4 10 0" stroke="#4a3a30"/>
    </g>
    <path class="brackets" d="M18 18V6h12M70 6h12v12M82 64v12H70M30 76H18V64"/>
  </svg>
}
