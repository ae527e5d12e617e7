// Mr. Pry, the carrier. His mood is a class, which moves his brows, lids and mouth.
import ../post/script { Mood }

pub view Portrait(mood: Mood) {
  <svg class={mood.name} viewBox="0 0 200 210" role="img" aria-label="Mr. Pry, {mood.name}">
    <Coat/>
    <g class="head">
      <path class="skin" d="M72 66H140C150 110 140 158 102 162C76 162 66 120 72 66Z"/>
      <circle class="skin" cx="145" cy="108" r="10"/>
      <path
        class="hair"
        d="M128 70H146C152 84 146 94 139 99C146 124 134 142 119 137C114 124 133 106 128 70Z"
      />
      <circle class="blush" cx="113" cy="120" r="9"/>
      <Eye x={80}/>
      <Eye x={107}/>
      <path class="brow far" d="M68 82Q78 76 89 81"/>
      <path class="brow near" d="M97 80Q109 73 121 81"/>
      <path class="mouth" d={mouth(mood)}/>
      <path
        class="skin nose"
        d="M92 100C78 108 50 112 30 118C20 122 24 132 36 131C56 131 80 133 96 125"
      />
      <ellipse class="blush" cx="35" cy="124" rx="10" ry="6"/>
      <Hat/>
    </g>
  </svg>
}

table mouth(mood: Mood) -> Literal {
  :peering => "M86 141Q100 147 110 136Q100 149 86 141Z"
  :gleeful => "M84 138Q98 140 111 134C110 158 88 158 84 138Z"
  :puzzled => "M91 144A5 4 0 1 0 101 144A5 4 0 1 0 91 144Z"
  :sulking => "M86 147Q97 137 109 148Q97 140 86 147Z"
}

view Eye(x: Int) {
  <g transform="translate({x} 95)">
    <circle class="white" r="9.5"/>
    <circle class="pupil" cx="-4" cy="2" r="3.6"/>
    <path class="skin lid" d="M-9.5-1A9.5 9.5 0 0 1 9.5-1Z"/>
  </g>
}

view Hat() {
  <g class="hat">
    <path class="felt" d="M68 14Q106 4 146 14L140 66H74Z"/>
    <path class="braid" d="M72.5 51Q106 46 141.5 51L140 64H74Z"/>
    <path class="felt" d="M50 64Q106 54 164 64Q162 76 144 73Q106 66 70 73Q52 76 50 64Z"/>
    <circle class="coat" cx="130" cy="44" r="8"/>
    <circle class="braid" cx="130" cy="44" r="3"/>
  </g>
}

view Coat() {
  <path class="coat" d="M44 212C46 176 70 160 92 156H128C160 158 184 178 186 212Z"/>
  <path class="white" d="M88 154H130L106 196Z"/>
  <path class="felt" d="M86 152L106 194L84 186L74 162ZM132 146L106 194L134 182L146 158Z"/>
  <path class="strap" d="M154 163L168 172L134 212H112Z"/>
  <circle class="braid" cx="100" cy="203" r="4"/>
}
