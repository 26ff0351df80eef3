// Three stars, of which `count` are lit.
pub view Stars(count: Int) {
  <span class="stars" role="img" aria-label="{count} of 3 stars">
    for index in 0..3 {
      <svg viewBox="-12 -12 24 23" class.lit={index < count}>
        <path d="M0 -10 L3 -3.8 L9.8 -2.9 L4.9 1.9 L6.1 8.6 L0 5.4 L-6.1 8.6 L-4.9 1.9 L-9.8 -2.9 L-3 -3.8 Z"/>
      </svg>
    }
  </span>
}
