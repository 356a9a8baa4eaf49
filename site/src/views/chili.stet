// A drawing of each pepper.
import ../pepper { Pepper }

table skin(pepper: Pepper) -> Literal {
  :jalapeno      => "#4cb83a"
  :cayenne       => "#f0301d"
  :piri_piri     => "#e0143c"
  :scotch_bonnet => "#ff7417"
  :fatalii       => "#ffd51e"
  :ghost         => "#b80f1e"
}

table outline(pepper: Pepper) -> Literal {
  :jalapeno      => "M35 28C30 52 34 80 48 92C58 97 68 58 65 28Q50 16 35 28Z"
  :cayenne       => "M40 26C42 54 44 76 26 97C58 84 64 52 60 26Q50 18 40 26Z"
  :piri_piri     => "M39 27C34 48 46 72 56 92C62 70 66 48 61 27Q50 18 39 27Z"
  :scotch_bonnet => "M36 26C14 26 14 52 26 57C22 76 38 84 45 77C56 90 78 76 74 57C88 48 84 24 64 26Z"
  :fatalii       => "M34 27C24 40 36 52 38 64C40 78 48 82 50 95C60 80 60 70 65 58C72 44 74 34 66 27Z"
  :ghost         => "M36 26Q26 38 34 48Q28 60 39 68Q40 82 34 96Q56 88 58 74Q72 64 66 51Q75 38 64 26Z"
}

pub view Chili(pepper: Pepper) {
  <svg viewBox="0 0 100 100" aria-hidden="true" stroke-linecap="round" stroke-linejoin="round">
    <g transform="rotate(32 50 50)" stroke="#0e0f38" stroke-width="2.5">
      <path d={outline(pepper)} fill={skin(pepper)}/>
      <path
        d="M54 42Q56 56 50 74"
        fill="none"
        stroke="#fff4dc"
        stroke-width="3"
        stroke-dasharray="0 6"
      />
      <path
        d="M33 29Q36 19 47 18Q46 9 38 6L42 2Q54 7 54 18Q64 19 67 29L58 28L50 35L42 28Z"
        fill="#14935f"
      />
    </g>
  </svg>
}
