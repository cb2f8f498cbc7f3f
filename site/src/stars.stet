pub view Stars(count: Int) {
  <span class="stars" role="img" aria-label="{count} of 3 stars">
    for i in 0..3 {
      <span class.won={i < count} style.animation-delay="{i * 180}ms">
        if i < count { "★" } else { "☆" }
      </span>
    }
  </span>
}
