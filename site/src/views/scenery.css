.cafe { position: absolute; inset: 0; width: 100%; height: 100%; opacity: 0.8 }
.figure { display: block; width: 100%; height: auto }
.face, .brackets { fill: none; stroke-width: 2.5; stroke-linecap: round; stroke-linejoin: round }
.brackets { stroke: #4fd39b }
.is-obscured .brackets { stroke: #ff7565 }
.is-obscured .head { filter: blur(4px) }
.is-obscured .face { display: none }
