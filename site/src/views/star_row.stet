import ../rules/verdict { Stars }

pub view StarRow(count: Stars) {
  <svg class="stars" viewBox="0 0 66 22" role="img" aria-label="{count} of 3 stars">
    for place in 0..3 {
      <path
        class.earned={place < count}
        d="M{11 + place * 22} 1l3 6.5l7 1l-5 5l1.2 7l-6.2 -3.4l-6.2 3.4l1.2 -7l-5 -5l7 -1z"
      />
    }
  </svg>
}
