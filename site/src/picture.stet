// The drawn symbols. A shape with no class is filled with the item's tint.
import ./item { Symbol, Tint }

pub view Picture(symbol: Symbol, tint: Tint, is_crossed_out: Bool = false) {
  <svg
    class="picture"
    class.crossed-out={is_crossed_out}
    viewBox="0 0 100 100"
    aria-hidden="true"
    data-symbol={symbol.name}
    style.color={tint.color}
  >
    match symbol {
      :apple => {
        <path d="M50 32C30 18 12 34 16 58c3 20 18 36 34 28 16 8 31-8 34-28 4-24-14-40-34-26z"/>
        <path class="line" d="M50 34q0-14-7-22"/>
        <path class="leaf" d="M52 23q4-16 22-13-4 16-22 13z"/>
        <path class="shine" d="M26 54q-1-11 7-15"/>
      }
      :banana => {
        <path d="M73 22C70 50 46 66 10 62l-1 8c16 20 52 20 70-4 9-13 9-30 3-44z"/>
        <path class="leaf" d="M73 22l-2-10 10-2 1 12z"/>
        <path class="line" d="M26 71q36 6 49-26"/>
      }
      :orange => {
        <circle cx="50" cy="56" r="34"/>
        <path class="leaf" d="M50 27q4-19 26-15-6 19-26 15z"/>
        <path class="line" d="M66 68h.1M72 58h.1M58 76h.1M61 60h.1"/>
        <path class="shine" d="M26 54q1-12 11-18"/>
      }
      :strawberry => {
        <path d="M50 28C24 20 13 34 20 54c6 18 20 36 30 36s24-18 30-36c7-20-4-34-30-26z"/>
        <path class="leaf" d="M47 10h6v10l19-2-7 10 5 10-14-4-6 9-6-9-14 4 5-10-7-10 19 2z"/>
        <path class="shine" d="M32 49v2M50 54v2M68 49v2M40 64v2M60 64v2M50 76v2"/>
      }
      :juice => {
        <path class="paper" d="M53 28V13l22-7 2 6-18 6v10z"/>
        <rect x="25" y="27" width="50" height="64" rx="5"/>
        <circle class="paper" cx="50" cy="60" r="16"/>
        <path class="line" d="M50 50v20M41 55l18 10M59 55L41 65"/>
      }
      :milk => {
        <path class="paper" d="M26 38l9-18h30l9 18v53H26z"/>
        <path d="M35 9h30v11H35zM26 46h48v36H26z"/>
        <path class="line" d="M26 38h48"/>
        <path class="paper" d="M50 52c-14 15-8 24 0 24s14-9 0-24z"/>
      }
      :water => {
        <path class="paper" d="M43 18c0 10-12 10-12 24v43q0 7 7 7h24q7 0 7-7V42c0-14-12-14-12-24z"/>
        <path d="M31 48q10-7 19 0t19 0v37q0 7-7 7H38q-7 0-7-7z"/>
        <rect x="41" y="8" width="18" height="10" rx="2"/>
        <path class="shine" d="M40 60v20"/>
      }
      :can => {
        <path class="metal" d="M28 22l6-10h32l6 10v59l-6 9H34l-6-9z"/>
        <path d="M28 22h44v59H28z"/>
        <path class="paper" d="M28 56q12-10 22-3t22-5v14q-12 12-22 5t-22 3z"/>
        <path class="shine" d="M42 40h.1M52 32h.1M59 42h.1"/>
      }
      :chips => {
        <path d="M21 10h58l-3 11q9 29 0 58l3 11H21l3-11q-9-29 0-58z"/>
        <path class="line" d="M24 21h52M24 79h52"/>
        <path class="sun" d="M31 58c-3-14 14-27 28-24 12 3 13 15 4 24s-29 14-32 0z"/>
        <path class="line" d="M41 50l4 8M49 45l4 9M57 42l3 6"/>
      }
      :cookie => {
        <path d="M64 15A38 38 0 1 0 87 42q-11 1-12-10-13-3-11-17z"/>
        <path
          class="dark"
          d="M38 29l6 1-1 6-6-1zM25 51l5-2 2 6-5 2zM50 48l6-1 1 6-6 1zM41 69l6 1-2 6-5-2zM66 62l6 1-2 6-5-1z"
        />
      }
      :donut => {
        <circle class="biscuit" cx="50" cy="51" r="39"/>
        <path d="M50 17c18 0 34 14 34 32 0 12-8 9-11 18s-11 5-17 10-13-2-20-2-7-10-14-13-6-8-6-13c0-18 16-32 34-32z"/>
        <circle class="paper" cx="50" cy="49" r="11"/>
        <path class="shine" d="M34 33l4-3M56 27l5 2M71 43l1 5M27 47l1 5M41 67l4 1M63 63l3-3"/>
      }
      :bread => {
        <path d="M22 46C4 34 18 14 50 14s46 20 28 32v36q0 6-6 6H28q-6 0-6-6z"/>
        <path class="paper" d="M31 42c-14-8-3-19 19-19s33 11 19 19v37H31z"/>
        <path class="line" d="M44 48h.1M56 56h.1M47 66h.1"/>
      }
      :cheese => {
        <path d="M10 50l52-30q22 6 28 26v32l-80 5z"/>
        <path class="line" d="M10 50l80-4"/>
        <circle class="paper" cx="29" cy="66" r="7"/>
        <circle class="paper" cx="54" cy="61" r="4"/>
        <circle class="paper" cx="74" cy="65" r="6"/>
      }
      :yogurt => {
        <path class="metal" d="M54 36L70 9l8 4-16 23z"/>
        <path class="paper" d="M22 40h56l-8 50H30z"/>
        <path d="M24 54h52l-4 23H28z"/>
        <rect x="17" y="33" width="66" height="9" rx="4"/>
      }
      :chocolate => {
        <rect class="dark" x="27" y="8" width="46" height="50" rx="4"/>
        <path class="line" d="M50 8v42M27 23h46M27 38h46"/>
        <path d="M24 52h52v40H24z"/>
        <path class="metal" d="M22 49l56-9v12l-56 9z"/>
        <ellipse class="paper" cx="50" cy="74" rx="14" ry="8"/>
      }
      :lollipop => {
        <rect class="paper" x="46" y="58" width="8" height="36" rx="4"/>
        <circle cx="50" cy="36" r="28"/>
        <path
          class="shine"
          d="M50 37a4 4 0 0 1 8 0 9 9 0 0 1-18 0 14 15 0 0 1 28 0 19 19 0 0 1-30 15"
        />
      }
      :candy => {
        <path d="M32 50L9 32q5 18 0 36zM68 50l23-18q-5 18 0 36z"/>
        <ellipse cx="50" cy="50" rx="24" ry="20"/>
        <path class="shine" d="M46 38l-7 21M60 40l-7 22"/>
      }
      :ice_cream => {
        <path class="biscuit" d="M30 48h40L50 94z"/>
        <path class="line" d="M37 62l19 16M63 62L44 78M44 54l16 15M56 54L40 69"/>
        <path d="M28 35C24 0 76 0 72 35c11 8 1 23-11 15q-11 10-22 0c-12 8-22-7-11-15z"/>
        <path class="shine" d="M38 28q1-8 8-10"/>
      }
      :ice_pop => {
        <rect class="biscuit" x="44" y="62" width="12" height="31" rx="6"/>
        <path d="M28 30a22 22 0 0 1 44 0v35q0 5-5 5H33q-5 0-5-5z"/>
        <path class="shine" d="M42 27v31M58 27v31"/>
      }
      :comic => {
        <rect x="19" y="9" width="62" height="82" rx="4"/>
        <path class="paper" d="M28 18h44v13H28z"/>
        <path class="sun" d="M50 39l6 12 14-5-5 13 9 9-14 2-2 13-9-9-12 7 1-13-12-6 13-6-2-12z"/>
      }
      :stickers => {
        <path class="paper" d="M17 10h66v64L67 90H17z"/>
        <path class="metal" d="M83 74H67v16z"/>
        <path class="sun" d="M39 18l5 9 10 2-7 7 1 10-9-4-9 4 1-10-7-7 10-2z"/>
        <path d="M43 81C16 64 34 49 43 61c9-12 27 3 0 20z"/>
        <circle cx="66" cy="47" r="9"/>
      }
      :ball => {
        <circle class="paper" cx="50" cy="50" r="39"/>
        <path d="M50 35l15 11-6 17H41l-6-17zM37 13q13-4 26 0l-13 9zM81 27q8 11 8 25L77 41zM19 27q-8 11-8 25l12-11zM83 71q-8 13-21 16l5-14zM17 71q8 13 21 16l-5-14z"/>
        <path class="line" d="M50 35V22M65 46l12-5M35 46l-12-5M59 63l8 10M41 63l-8 10"/>
      }
      :car => {
        <path d="M8 68V55q0-7 12-8l11-21h32l14 21q15 2 15 10v11z"/>
        <path class="paper" d="M30 47l6-13h10v13zM53 47V34h6l8 13z"/>
        <circle class="metal" cx="29" cy="69" r="11"/>
        <circle class="metal" cx="71" cy="69" r="11"/>
        <path class="line" d="M29 69h.1M71 69h.1"/>
      }
      :crayon => {
        <path class="sun" d="M26 56V30l8-15 8 15v26z"/>
        <path d="M42 56V23l8-15 8 15v33z"/>
        <path class="leaf" d="M58 56V30l8-15 8 15v26z"/>
        <path class="line" d="M26 30h16M42 23h16M58 30h16"/>
        <path d="M20 45q30 14 60 0v46H20z"/>
        <path class="shine" d="M32 76l9-9 5 10 9-10 5 10 8-9"/>
      }
    }
    if is_crossed_out { <path class="cross" d="M12 12l76 76M88 12L12 88"/> }
  </svg>
}
