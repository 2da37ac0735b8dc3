// The dome, with the sky in its oculus and the echoes beneath.
import ../rules/choir { Echo }
import ../rules/night { Hour }
import ./vault

pub view Dome(echoes: [Echo], hour: Hour) {
  <div class="dome">
    <div role="status">
      if hour != :vespers { <Herald key={hour.name} hour={hour}/> }
    </div>
    <div class="vault">
      <svg
        class="masonry"
        viewBox="0 0 {vault.width} {vault.height}"
        preserveAspectRatio="xMidYMax"
        aria-hidden="true"
      >
        <Wall/>
        <Ceiling/>
        <Oculus/>
      </svg>
      <svg
        viewBox="0 0 {vault.width} {vault.height}"
        preserveAspectRatio="xMidYMax"
        role="img"
        aria-label={describe(echoes)}
      >
        <radialGradient id="mist">
          <stop offset="0.3" stop-color="#20346e" stop-opacity="0.7"/>
          <stop offset="0.72" stop-color="#6f9bea" stop-opacity="0.22"/>
          <stop offset="1" stop-color="#9cc4ff" stop-opacity="0"/>
        </radialGradient>
        for at, echo in echoes {
          <FloatingLetter
            echo={echo}
            is_second={echoes[..at].any(other => other.turns_left == echo.turns_left)}
          />
        }
      </svg>
    </div>
  </div>
}

view Herald(hour: Hour) {
  var is_news = true

  task fade {
    await sleep(5s)
    @is_news = false
  }

  if @is_news {
    <p class="herald"><b>"{hour.title}."</b> " Echoes now last {hour.echo_length} turns."</p>
  }
}

fn describe(echoes: [Echo]) -> Text {
  if echoes.is_empty() { return "Nothing is echoing" }
  parts = echoes.map(echo => "{Char(echo.letter)} for {echo.turns_left.with_noun("turn", "turns")}")
  "Echoing: {parts.join(", ")}"
}

view FloatingLetter(echo: Echo, is_second: Bool) {
  live place = vault.echo_place(echo.turns_left, is_second)

  <g
    class="echo"
    style.translate="{@place.x}px {@place.y}px"
    style.opacity={min(0.55 + 0.15 * F64(echo.turns_left), 1.0)}
  >
    <g class="drift" style.animation-delay="{Int(echo.letter % 7) - 7}s">
      <circle r="40" fill="url(#mist)"/>
      <circle class="ripple" r="36" style.animation-delay="{Int(echo.letter % 4) - 4}s"/>
      <text y="14">"{Char(echo.letter)}"</text>
      <text class="turns" x="26" y="20">"{echo.turns_left}"</text>
    </g>
  </g>
}

view Course(depth: F64, ...ellipse) {
  live course = vault.course(depth)

  <ellipse
    cx={@course.center.x}
    cy={@course.center.y}
    rx={@course.radius_x}
    ry={@course.radius_y}
    ...
  />
}

// The drum that the dome stands on has a row of niches.
view Wall() {
  <linearGradient id="niche" x2="0" y2="1">
    <stop offset="0" stop-color="#05040b"/>
    <stop class="lit" offset="1" stop-opacity="0.1"/>
  </linearGradient>
  <rect class="wall" x="-2000" y="-2000" width="4640" height="4600"/>
  for bay in -5..=5 {
    (left, right) = (
      vault.course(1.0).at((F64(bay) - 0.36) / 28.0),
      vault.course(1.0).at((F64(bay) + 0.36) / 28.0),
    )
    radius = (right.x - left.x) / 2.0
    spring = (left.y + right.y) / 2.0 + 108.0
    <path
      class="niche"
      fill="url(#niche)"
      d="M{left.x} 1200V{spring}A{radius} 68 0 0 1 {right.x} {spring}V1200Z"
    />
  }
}

view Ceiling() {
  <radialGradient id="stone">
    <stop class="lit" offset="0.05"/>
    <stop class="shaded" offset="0.55"/>
    <stop class="unlit" offset="1"/>
  </radialGradient>
  <Course depth={1.0} fill="url(#stone)"/>
  for step, inset in [0.09, 0.19, 0.29] key step {
    <path class="coffers" d={vault.coffers(inset)}/>
  }
  <Course depth={1.0} class="cornice"/>
  <Course depth={1.0} class="dentils"/>
}

view Oculus() {
  <linearGradient id="sky" x2="0" y2="1">
    <stop class="zenith" offset="0"/>
    <stop class="horizon" offset="1"/>
  </linearGradient>
  <linearGradient id="beam" x2="0" y2="1">
    <stop class="horizon" offset="0" stop-opacity="0.22"/>
    <stop class="horizon" offset="1" stop-opacity="0"/>
  </linearGradient>
  <Course depth={0.025} class="rim"/>
  <path d="M256 58L10 660H630L384 58Z" fill="url(#beam)"/>
  <Course depth={0.0} fill="url(#sky)"/>
  <g class="stars">
    for star, (x, y) in [
      (281, 40), (299, 62), (309, 27), (326, 48), (338, 73), (366, 58), (272, 57),
    ]
        key star {
      <circle cx={x} cy={y} r={if star % 3 == 0 { 1.3 } else { 0.8 }}/>
    }
    <path d="M350 26a10 10 0 1 0 9 16a9 9 0 0 1 -9 -16"/>
  </g>
}
