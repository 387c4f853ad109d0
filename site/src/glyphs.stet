// Icons that match the game's own lanterns, scarecrows, mirror and Husks.
import ./paint/husk_token { Look }

pub view LanternGlyph(is_lit: Bool) {
  <svg class="token lantern" class.on={is_lit} viewBox="0 0 18 24" aria-hidden="true">
    <path d="M6 6C4.5 0 13.5 0 12 6" fill="none" stroke="currentColor" stroke-width="1.3"/>
    <path
      fill-rule="evenodd"
      d="M3 9L7 5H11L15 9ZM4 10H14Q17 15 14 20H4Q1 15 4 10ZM9 18.5Q13 17 9 11.5Q5 17 9 18.5ZM3 21H15V23H3Z"
    />
  </svg>
}

pub view ScarecrowGlyph(is_carried: Bool) {
  <svg class="token scarecrow" class.on={is_carried} viewBox="0 0 20 24" aria-hidden="true">
    <circle cx="10" cy="7.5" r="2.7"/>
    <path d="M4 5.5L7.5 4L9 0H11.5L12.5 4L16 5.5ZM0 11H20L19 13.5H13.5L14.5 19.5L11 18.5V24H9V18.5L5.5 19.5L6.5 13.5H1Z"/>
  </svg>
}

pub view MirrorGlyph() {
  <svg class="token mirror" viewBox="0 0 16 24" aria-hidden="true">
    <ellipse
      cx="8"
      cy="8.5"
      rx="6.3"
      ry="7.5"
      fill="none"
      stroke="currentColor"
      stroke-width="1.8"
    />
    <path d="M7 16H9L9.8 22.5Q8 25 6.2 22.5ZM4.5 8L8.5 4L9.3 4.8L5.3 8.8ZM6 11L10.8 6.2L11.6 7L6.8 11.8Z"/>
  </svg>
}

pub view HuskGlyph(look: Look, is_ringed: Bool = false) {
  <svg class="token" viewBox="-50 -50 100 100" aria-hidden="true">
    <path d={husk_token.whorl} fill={look.color}/>
    <circle r={husk_token.face_radius} fill={husk_token.face_color}/>
    if look != :asleep { <path d={husk_token.eyes} fill={husk_token.eye_color}/> }
    if is_ringed {
      <circle
        r={husk_token.ring_radius}
        fill="none"
        stroke={husk_token.ring_color}
        stroke-width={husk_token.ring_width}
      />
    }
  </svg>
}
