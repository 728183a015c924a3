// The parts of each scene that stay still.
import ./shots { Scene }

pub view Backdrop(scene: Scene) {
  <g class="backdrop">
    match scene {
      :temari => <Room/>
      :balloon => <Rooftops/>
      :drum => <Festival/>
      :cat => <Shop/>
    }
  </g>
}

view Room() {
  <path class="sky" d="M220 0H500V190H220Z"/>
  <circle class="sun" cx="440" cy="56" r="22"/>
  <path class="slate" d="M220 178Q300 140 336 78H372Q410 142 500 180V190H220Z"/>
  <path
    class="white"
    d="M336 78H372Q381 94 394 109L376 103L366 116L353 102L338 115L331 103L314 110Z"
  />
  for left in [0, 110, 500, 610] {
    <g transform="translate({left} 0)">
      <path class="white" d="M0 0H110V160H0Z"/>
      <path class="fine" d="M37 0V160M73 0V160M0 40H110M0 80H110M0 120H110"/>
      <path class="wood" d="M0 160H110V190H0Z"/>
    </g>
  }
  <path class="straw" d="M-2 190H722V302H-2Z"/>
  <path d="M150 190L50 300M360 190V300M570 190L670 300M0 272H720"/>
}

view Rooftops() {
  <path class="sky" d="M-2 -2H722V302H-2Z"/>
  <circle class="sun" cx="640" cy="58" r="24"/>
  for place in ["translate(36 72)", "translate(570 92) scale(.8)"] {
    <path
      class="cloud"
      transform={place}
      d="M0 0a15 15 0 0 1 16-20a22 22 0 0 1 42-4a16 16 0 0 1 26 24Z"
    />
  }
  <path class="blush" d="M372 300Q396 240 400 140Q404 240 428 300H414Q400 270 386 300Z"/>
  <path class="white" d="M389 222H411V231H389ZM395 184H405V190H395Z"/>
  <path
    class="haze"
    d="M200 300V256H232V238H262V268H288V248H322V276H450V252H478V232H504V262H530V300Z"
  />
  for middle in [110, 610] {
    <g transform="translate({middle} 232)">
      <path class="white" d="M-84 44H84V70H-84Z"/>
      <path class="slate" d="M-62 6H62Q78 36 106 42L102 50H-102L-106 42Q-78 36-62 6Z"/>
      <path d="M-42 6L-62 50M-21 6L-31 50M0 6V50M21 6L31 50M42 6L62 50"/>
      <rect class="slate" x="-70" width="140" height="8" rx="4"/>
    </g>
  }
}

view Festival() {
  <path class="wood" d="M-2 268H722V302H-2Z"/>
  for place in ["translate(0 0)", "translate(720 0) scale(-1 1)"] {
    <g transform={place}>
      <path d="M0 70Q130 62 230 0"/>
      for i, top in [67, 54, 33] key i {
        <g transform="translate({36 + i * 64} {top})">
          <rect class="slate" x="-10" width="20" height="62" rx="2"/>
          <rect class="blush" x="-22" y="6" width="44" height="50" rx="19"/>
          <path class="fine" d="M-20 19H20M-22 31H22M-20 43H20"/>
        </g>
      }
    </g>
  }
  <g class="figure">
    <path class="lacquer" d="M418 238Q404 272 416 302H560Q572 272 558 238Z"/>
    <path class="hide" d="M418 238L414 252Q488 280 562 252L558 238Z"/>
    <ellipse class="hide" cx="488" cy="238" rx="70" ry="13"/>
    <path class="studs" d="M423 249Q488 270 555 249"/>
    <Drummer/>
  </g>
}

view Drummer() {
  <path class="skin" d="M246 182L208 228Q204 236 211 242L256 268L263 252L230 232L262 200Z"/>
  <path class="indigo" d="M282 158L254 166L230 198L256 214L250 302H350L346 168L314 158Z"/>
  <path class="white" d="M278 159L302 226L286 260H300L320 159Z"/>
  <path class="skin" d="M287 146V160L303 200L311 160V146Z"/>
  <path class="gold" d="M252 256H349V272H251Z"/>
  <path
    class="hair"
    d="M266 118L256 90L270 92L270 74L285 82L296 66L305 81L322 74L322 90L334 94L328 118Z"
  />
  <path class="skin" d="M267 106H329V122A31 31 0 0 1 267 122Z"/>
  <path class="white" d="M265 100Q298 92 331 100V111Q298 103 265 111L246 120L250 107L240 96Z"/>
  <path d="M283 117L294 121M320 117L310 121M290 126V130M314 126V130M295 140Q302 145 309 139"/>
}

view Shop() {
  for left in [8, 78, 572, 642] {
    <g transform="translate({left} 0)">
      <path class="slate" d="M0 -2H66V96H0Z"/>
      <circle class="white" cx="33" cy="54" r="16"/>
      <path d="M27 48H39V60H27Z"/>
    </g>
  }
  <path class="wood" d="M-2 276H722V302H-2Z"/>
  <path class="white" d="M96 276Q78 236 104 212V196H120V212Q146 236 128 276Z"/>
  <path
    class="blush"
    d="M148 258H180L172 276H156ZM584 240H668Q664 266 642 276H610Q588 266 584 240Z"
  />
  <path class="fine" d="M612 230q-8-12 0-22t0-22M638 230q-8-12 0-22t0-22"/>
  <g class="figure"><Cat/></g>
}

view Cat() {
  <path class="fur" d="M262 164Q226 230 250 276H372Q396 230 358 164Z"/>
  <path class="fur" d="M244 278a24 20 0 0 1 48 0ZM330 278a24 20 0 0 1 48 0Z"/>
  <rect class="gold" x="268" y="204" width="44" height="64" rx="22"/>
  <path d="M281 238H299M281 247H299M284 256H296"/>
  <path class="fur" d="M252 186Q236 226 278 228Q296 222 284 208Q270 204 270 194"/>
  <path class="indigo" d="M260 158H360V170Q310 196 260 170Z"/>
  <path
    class="fur"
    d="M250 100L250 48L288 72Q310 67 332 72L366 48L368 100Q392 172 310 172Q226 172 250 100Z"
  />
  <path class="pink" d="M258 64L276 76L259 88ZM358 64L342 76L359 88ZM304 128H316L310 135Z"/>
  <path d="M270 120Q281 107 292 120M328 120Q339 107 350 120M294 142Q304 150 310 136Q316 150 326 142"/>
  <path class="fine" d="M274 136L232 130M274 144L234 150M346 136L386 130M346 144L384 150"/>
  <circle class="gold" cx="318" cy="188" r="10"/>
}
