// The ambassadors' faces, which show what they think of the mail service.
import ../paint/colors { color_of, tint_of }
import ../rules/ambassador { Ambassador }
import ../rules/flight { Outcome }

pub view Portrait(sitter: Ambassador, outcome: Outcome?) {
  <svg viewBox="0 0 48 48" aria-hidden="true">
    <circle cx="24" cy="24" r="24" fill={tint_of(sitter)}/>
    <g
      class.cheering={outcome == :delivered}
      class.appalled={outcome == :broken}
      fill={color_of(sitter)}
      stroke={colors.ink}
      stroke-width="1.4"
      stroke-linecap="round"
      stroke-linejoin="round"
    >
      <Figure sitter={sitter}/>
      <Face outcome={outcome}/>
    </g>
  </svg>
}

view Figure(sitter: Ambassador) {
  match sitter {
    :plumb => {
      <path d="M11 44q1-8 13-8t13 8q-13 7-26 0"/>
      <path d="M13 17a6 6 0 0 0 0 12h22a6 6 0 0 0 0-12" fill="#e4e4ee"/>
      <circle cx="24" cy="26" r="12" fill="#dba377"/>
      <path d="M30 11q1-9 10-9-1 8-10 9" fill={colors.brass}/>
      <path d="M6 18q3-4 9-4 0-8 9-8t9 8q6 0 9 4z"/>
    }
    :oolu => {
      <path d="M14 35q-4 4 0 8M21 35q3 5-1 10M27 35q-3 5 1 10M34 35q4 4 0 8" fill="none"/>
      <path d="M8 35C6 2 42 2 40 35q-4 4-8 1-4 3-8 0-4 3-8 0-4 3-8-1" fill="#5ccfc6"/>
      <path d="M19 11l-1-7 4 3 2-4 2 4 4-3-1 7z" fill={colors.brass}/>
    }
    :krabb => {
      <path d="M12 25L9 16M36 25l3-9M12 34l-5 5M17 38l-3 5M36 34l5 5M31 38l3 5" fill="none"/>
      <path d="M8 5a6 6 0 1 0 7 3l-6 4zM40 5a6 6 0 1 1-7 3l6 4z"/>
      <ellipse cx="24" cy="28" rx="16" ry="11" fill="#f29a45"/>
      <path d="M18 37v7l12-7v7z" fill={colors.white}/>
    }
    :tock => {
      <path d="M24 13V6M6 21h36v9H6zM15 45l2-8h14l2 8q-9 4-18 0"/>
      <circle cx="24" cy="6" r="3" fill={colors.brass}/>
      <rect x="10" y="13" width="28" height="25" rx="4" fill="#9dbdf3"/>
    }
    :vesper => {
      <path d="M24 27C0-2-3 26 10 30 0 42 16 49 24 35c8 14 24 7 14-5C51 26 48-2 24 27"/>
      <path d="M21 16q0-9-7-11M27 16q0-9 7-11M20 10h-4M28 10h4" fill="none"/>
      <circle cx="24" cy="27" r="12" fill="#d3b0f0"/>
    }
    :blorp => {
      <path
        d="M8 36C11 28 9 13 24 13s13 15 16 23q3 7-5 6-5 5-11 1-7 3-10-1-9 1-6-6"
        fill="#9ad35a"
      />
      <path d="M16 15l17-3-4 1-2-9-9 2 2 8" fill={colors.ink}/>
    }
  }
}

view Face(outcome: Outcome?) {
  if outcome == :delivered {
    <path d="M16 25q3-4 6 0M26 25q3-4 6 0" fill="none"/>
    <path d="M19 29h10a5 5 0 0 1-10 0" fill={colors.white}/>
  } else {
    for x in [19, 29] {
      <circle cx={x} cy="24" r="3.4" fill={colors.white}/>
      <circle cx={x} cy="24" r="0.8" fill={colors.ink}/>
    }
    match outcome {
      none => <path d="M21 31q3 2 6 0" fill="none"/>
      some(:broken) => <path d="M20 34a4 4 0 0 1 8 0z" fill={colors.ink}/>
      else => <path d="M20 33l8-2"/>
    }
  }
}
