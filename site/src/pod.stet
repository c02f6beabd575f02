// Drawings of cardamom pods.
import ../../share/goods { Color, Goods, PodSize }

// Sizes are exaggerated, since half a millimeter wouldn't show.
pub view Pod(size: PodSize = :mm_8, color: Color = :green) {
  live scale = 1.0 - (8.0 - size.mm) * 0.2

  <svg class="pod" viewBox="-16 -16 32 32" aria-hidden="true">
    <g transform="rotate(35) scale({@scale})" stroke="#24401c" stroke-linecap="round">
      <path
        d="M0 -15 C5 -12 8 -6 8 1 C8 8 4 13 0 14 C-4 13 -8 8 -8 1 C-8 -6 -5 -12 0 -15 Z"
        fill={color.paint}
      />
      <path
        d="M0 -14 C4.5 -6 4.5 7 0 13 M0 -14 C-4.5 -6 -4.5 7 0 13 M0 -14 V13"
        fill="none"
        stroke-opacity="0.35"
        stroke-width="0.8"
      />
      <path d="M0 -15 l0.8 -2.6" stroke="#7a5a2e" stroke-width="1.6"/>
    </g>
  </svg>
}

// A lot's pods, drawn and in words.
pub view Pods(goods: Goods) {
  <span class="pods">
    <Pod size={goods.size} color={goods.color}/>
    <span>
      "{goods.size.label}, {goods.color.label.lower_ascii()}"
      if not goods.remarks.is_blank() { <small>{goods.remarks}</small> }
    </span>
  </span>
}
