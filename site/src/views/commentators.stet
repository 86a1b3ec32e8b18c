// The commentary box, with the two commentators and what they've just said.
import ../commentary/script { Speaker }
import ../play

pub view Commentators() {
  <section class="booth" aria-label="Commentary">
    <svg viewBox="0 0 280 112" preserveAspectRatio="xMidYMax" aria-hidden="true">
      <g transform="translate(70 58)"><Portrait speaker={:efua}/></g>
      <g transform="translate(210 58) scale(-1 1)"><Portrait speaker={:kojo}/></g>
      <path d="M133 98 l-5 -15 l9 4 l7 -8 l2 9 l7 -1 l-6 11 Z" fill="white"/>
      <rect x="122" y="96" width="36" height="18" rx="2" fill="#9fd3e6"/>
    </svg>
    <p class="desk">
      <b>{Speaker.efua.label}</b>
      <span class="tissues">{play.booth.tissues.with_noun("tissue", "tissues")}</span>
      <b>{Speaker.kojo.label}</b>
    </p>
    <div role="log" aria-label="What they're saying">
      for remark in play.booth.remarks {
        <p class="remark by-{remark.line.speaker.name}" style.order={-remark.id}>
          <span class="sr-only">"{remark.line.speaker.label}: "</span>
          {remark.line.words}
        </p>
      }
    </div>
  </section>
}

// The face is centered on the origin, and looks a little to the right, toward the other one.
view Portrait(speaker: Speaker) {
  live latest = play.booth.remarks.last_where(remark => remark.line.speaker == speaker)
  live is_moved = @latest?.line.is_moved == true

  if speaker == :efua { <Efua/> } else { <Kojo/> }
  if @is_moved {
    <path class="feature" d="M-13 0 q4 4 9 0 M8 0 q4 4 9 0 M-14 -8 l8 -3 M18 -8 l-8 -3"/>
    <path class="tears" d="M-13 4 q-5 8 0 8 q5 0 0 -8 M17 4 q-5 8 0 8 q5 0 0 -8"/>
  } else {
    for x in [-8, 12] {
      <ellipse cx={x} cy="0" rx="2.8" ry="3.2" fill="#1c130b"/>
      <circle cx={x + 1} cy="-1" r="0.9" fill="white"/>
    }
    <path class="feature" d="M-13 -9 q4 -3 9 -1 M17 -9 q-4 -3 -9 -1"/>
  }
  <path class="feature" d="M-2 9 q4 3 8 0" opacity="0.5"/>

  // A new key starts the mouth's animation again for each remark.
  <g key={@latest?.id else 0} class.talking={@latest is not none}>
    <path d="M-6 15 q8 2 16 0 q-2 6 -8 6 q-6 0 -8 -6" fill="#3d0f0c"/>
    <path d="M-4 15.6 q6 1.2 12 0 q-6 4 -12 0" fill="#f8f1de"/>
  </g>
  <rect x="-32" y="-10" width="10" height="22" rx="5" fill="#20262b"/>
  <path d="M-27 10 q2 13 13 13" fill="none" stroke="#20262b" stroke-width="2.5"/>
  <ellipse cx="-13" cy="23" rx="4" ry="3" fill="#56626c"/>
}

view Efua() {
  <path d="M-46 56 q2 -24 46 -26 q44 2 46 26 Z" fill="#b0174f"/>
  <path d="M-10 20 v12 q10 14 20 0 v-12 Z" fill="#7a4524"/>
  <path class="beads" d="M-17 35 q17 24 34 0"/>
  <ellipse rx="25" ry="29" fill="#94572f"/>
  <circle cx="26" cy="14" r="5" fill="none" stroke="#f6c333" stroke-width="2"/>
  <path d="M8 -42 q-10 -14 4 -14 l6 9 q16 -10 17 3 q-4 6 -27 2" fill="#f07818"/>
  <path d="M-27 -8 Q-42 -46 0 -47 Q42 -46 27 -8 Q4 -28 -27 -8" fill="#f2b411"/>
  <path
    d="M-30 -20 Q-8 -40 20 -42 M-8 -21 Q12 -36 30 -30"
    fill="none"
    stroke="#c8281c"
    stroke-width="3"
  />
}

view Kojo() {
  <path d="M-48 56 q2 -24 48 -26 q46 2 48 26 Z" fill="#2458b3"/>
  <path d="M-34 38 v18 M-22 33 v23 M22 33 v23 M34 38 v18" stroke="#f8f1de" stroke-width="3"/>
  <path d="M-11 20 v12 l11 12 l11 -12 v-12 Z" fill="#63361b"/>
  <ellipse cy="-13" rx="28" ry="24" fill="#cfcac2"/>
  <circle cx="26" cy="2" r="5" fill="#74411f"/>
  <ellipse cy="2" rx="26" ry="28" fill="#824a26"/>
  <path d="M-22 17 Q2 37 23 15 Q20 37 1 37 Q-18 37 -22 17" fill="#cfcac2"/>
  <g fill="none" stroke="#f6c333" stroke-width="1.5">
    <circle cx="-8" r="7.5"/>
    <circle cx="12" r="7.5"/>
    <path d="M0 -1 h4"/>
  </g>
}
