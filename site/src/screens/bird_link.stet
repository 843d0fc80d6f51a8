pub view BirdLink(bird: Str) {
  <a class="bird-link" href="?show=bird&name={bird}">{bird}</a>
}
