// Goes off over the rooftops when a puzzle is solved.

const heights: List<Int> = [86, 50, 110, 62, 94]

pub view Fireworks(width: F64) {
  for at, y in heights key at {
    <g class="cord-{at}" transform="translate({width * (0.1 + 0.2 * F64(at))} {y})">
      <g class="firework" style.animation-delay="{at * 3 % 5 * 380}ms">
        for ray in 0..16 {
          <path d="M 0 -30 v -14 m 0 -7 v -8 m 0 -7 v -1" transform="rotate({F64(ray) * 22.5})"/>
        }
      </g>
    </g>
  }
}
