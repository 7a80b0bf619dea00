// The steamer that's set down between the two lines, once they've been pulled apart.
import ./dumplings { Dumpling }

const spark_count = 20

pub view Feast(dumplings: Int) {
  <g class="feast">
    <circle r="300" fill="url(#lamplight)"/>
    for i in 0..spark_count {
      <g transform="rotate({i * 360 / spark_count})">
        <path class="spark" d={if i % 2 == 0 { "M215 0h36" } else { "M200 0h16" }}/>
      </g>
    }

    <path
      class="steam"
      d="M-62 -70q-16 -20 0 -38t0 -38M0 -88q-16 -20 0 -38t0 -38M62 -70q-16 -20 0 -38t0 -38"
    />
    <ellipse class="hollow" cy="10" rx="160" ry="42"/>
    for i in 0..dumplings {
      <g transform="translate({(2 * i + 1 - dumplings) * 48} 14) scale(1.75)">
        <Dumpling is_earned={true}/>
      </g>
    }

    <path class="bamboo" d="M-160 10a160 30 0 0 0 320 0v70a160 42 0 0 1 -320 0Z"/>
    <text y="92">"Order up!"</text>
  </g>
}
