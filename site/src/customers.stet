// The customers. Their bodies are drawn under the ropes, and their hands on top.
import ./crowd { Customer }
import ./paint { written }

// The figure is drawn to fill a circle of this radius, and is then scaled.
const drawn_radius = 24.0

const skins: [Literal] = ["#ffd9b8", "#c98a5b", "#f2bd8f", "#8d5a3b", "#ffe3cb"]

const hairs: [Literal] = [
  "#1d1420", "#6b3b22", "#1d1420", "#d8d3e0", "#3b2418", "#c9772f", "#1d1420",
]

const hairstyles: [Str] = [
  "M-13 -11a13 13 0 0 1 26 0q-6 -2 -9 -7q-6 6 -17 7Z",
  "M-13 -11a13 13 0 0 1 26 0q-9 -1 -13 -7q-4 6 -13 7ZM-5 -27a5 5 0 1 1 0 0.1Z",
  "M-15 0V-11a15 14.5 0 0 1 30 0V0h-4V-15H-11V0Z",
  "M-13 -11a13 13 0 0 1 26 0l-4 -5H-9ZM-18 -21a5 5 0 1 1 0 0.1ZM8 -21a5 5 0 1 1 0 0.1Z",
]

// The lists' sizes share no factor, so people who look alike are far apart.
fn look_of(customer: Customer, choices: Int) -> Int {
  (3 * customer.place + 17 * Int(customer.line)).floor_mod(choices)
}

pub view Bodies(crowd: [Customer], radius: F64, are_happy: Bool) {
  for customer in crowd key (customer.line, customer.place) {
    <g
      class="customer {customer.line.name}"
      class.is_happy={are_happy}
      style.animation-delay="{if are_happy { 45 * (customer.place + 9) } else { 0 }}ms"
    >
      <path
        class="arm"
        d="M{written(customer.at)} {written(customer.hand)}"
        stroke-width={0.3 * radius}
      />
      <g transform="translate({written(customer.at)}) scale({radius / drawn_radius})">
        <Figure
          skin={skins[look_of(customer, skins.size)]}
          hair={hairs[look_of(customer, hairs.size)]}
          hairstyle={hairstyles[look_of(customer, hairstyles.size)]}
          is_happy={are_happy}
        />
      </g>
    </g>
  }
}

pub view Hands(crowd: [Customer], radius: F64) {
  for customer in crowd key (customer.line, customer.place) {
    <circle
      class="hand"
      cx={customer.hand.x}
      cy={customer.hand.y}
      r={0.19 * radius}
      fill={skins[look_of(customer, skins.size)]}
    />
  }
}

view Figure(skin: Literal, hair: Literal, hairstyle: Str, is_happy: Bool) {
  <ellipse class="shadow" cy="23" rx="14" ry="4"/>
  <path class="legs" d="M-4 16v6M4 16v6"/>
  <path class="coat" d="M-11 17Q-12 -1 0 -1T11 17Z"/>
  <circle cy="-11" r="12.5" fill={skin}/>
  <path d={hairstyle} fill={hair}/>
  if is_happy {
    <path class="features" d="M-7.5 -8.5q2.5 -3.5 5 0M2.5 -8.5q2.5 -3.5 5 0M-3 -4.5q3 3.5 6 0"/>
  } else {
    <path class="features" d="M-5 -10v1.5M5 -10v1.5M-1.5 -3.5h3"/>
  }
}
