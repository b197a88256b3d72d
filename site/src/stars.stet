pub view Stars(count: Int) {
  <span class="stars" role="img" aria-label={count.with_noun("star", "stars")}>
    <span class="earned">{"★".repeat(count)}</span>
    <span class="missed">{"★".repeat(3 - count)}</span>
  </span>
}
