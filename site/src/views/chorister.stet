// The drawing of one singer, who holds up a letter in a choirbook.
import ../music/timbre { Vowel }
import ../rules/choir { Singer }
import ../rules/words { Letter }

pub view Chorister(singer: Singer, letter: Letter, vowel: Vowel) {
  <svg viewBox="0 0 120 176" aria-hidden="true">
    <linearGradient id="robe-{Int(singer)}" x2="0" y2="1">
      <stop class="cloth" offset="0"/>
      <stop class="shadow" offset="0.8"/>
      <stop class="shadow" offset="1" stop-opacity="0"/>
    </linearGradient>
    <circle class="halo" cx="60" cy="32" r="29"/>
    <path
      class="robe"
      fill="url(#robe-{Int(singer)})"
      d="M60 52C36 52 21 62 17 90L6 178H114L103 90C99 62 84 52 60 52Z"
    />
    <path class="folds" d="M34 146L30 172M60 150V174M86 146L90 172"/>
    <path class="collar" d="M38 57Q60 47 82 57Q76 70 60 72Q44 70 38 57Z"/>
    <Head singer={singer} vowel={vowel}/>
    <path class="cover" d="M22 82H98V147Q78 144 60 149Q42 144 22 147Z"/>
    <path class="leaf" d="M26 79Q44 75 60 80Q76 75 94 79V143Q76 139 60 144Q44 139 26 143Z"/>
    <ellipse class="skin" cx="23" cy="122" rx="5.5" ry="8"/>
    <ellipse class="skin" cx="97" cy="122" rx="5.5" ry="8"/>
    <text class="letter" x="60" y="128">"{Char(letter)}"</text>
  </svg>
}

view Head(singer: Singer, vowel: Vowel) {
  <g class="head">
    <path class="hair" d={hair_behind(singer)}/>
    <ellipse class="skin" cx="60" cy="35" rx="16.5" ry="19.5"/>
    <path class="hair" d={hair_in_front(singer)}/>
    <path class="eyes" d="M49.5 33q3.5 3 7 0M63.5 33q3.5 3 7 0"/>
    <ellipse class="mouth" cx="60" cy="45" rx={vowel.mouth_width} ry={vowel.mouth_height}/>
  </g>
}

table hair_behind(singer: Singer) -> Str {
  :bass    => "M42 36Q39 22 47 19H73Q81 22 78 36Z"
  :tenor   => "M42 36Q37 11 60 11Q83 11 78 36Z"
  :alto    => "M42 46C27 34 36 6 60 6C84 6 93 34 78 46Z"
  :soprano => "M37 66Q44 50 40 32Q41 11 60 11Q79 11 80 32Q76 50 83 66Q73 68 69 54H51Q47 68 37 66Z"
}

// The bass has a beard in place of a fringe.
table hair_in_front(singer: Singer) -> Str {
  :bass    => "M43 35Q43 62 60 64Q77 62 77 35Q74 43 68 40Q60 36 52 40Q46 43 43 35Z"
  :tenor   => "M43 31Q42 13 60 13Q78 13 77 31Q73 25 71 21Q58 28 47 24Z"
  :alto    => "M43 31Q43 13 60 13Q77 13 77 31Q71 22 60 22Q49 22 43 31Z"
  :soprano => "M43 36Q41 13 60 13Q79 13 77 36Q73 26 63 20Q55 30 43 36Z"
}
