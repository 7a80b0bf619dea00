// The four food carts. Each is drawn around the origin, and then moved to the end of its rope.
import ./curve { Curves }
import ./fraction { Move }
import ./paint { written }
import ./tangle { Cart }

// Carts that are nearer than this are passing each other.
const passing_distance = 260.0

// `vaulting` is the cart that goes over if two of them meet. It's drawn last, and larger.
pub view Carts(curves: Curves, vaulting: Cart?, on.push: Move) {
  for cart in Cart.all.sorted_by(cart => cart == vaulting) key cart {
    place = curves.end_at(cart)
    size = 1.0 + closeness(curves, cart) * (if cart == vaulting { 0.2 } else { -0.2 })

    <g
      class="cart {cart.line.name} {cart.name}"
      transform="translate({written(place * 1.07)}) scale({size})"
      role="presentation"
      on.click={on.push(if place.x > 0.0 { :twist } else { :rotate })}
      // With these two, a cart that's dragged still gets its click, wherever it's let go.
      on.pointerdown={}
      on.pointermove={}
    >
      <Stall cart={cart}/>
    </g>
  }
}

// This goes from 0, when no other cart is near, to 1.
fn closeness(curves: Curves, cart: Cart) -> F64 {
  var nearest = passing_distance
  for other in Cart.all {
    if other != cart {
      nearest = min(nearest, curves.end_at(cart).distance_to(curves.end_at(other)))
    }
  }

  1.0 - (nearest / passing_distance).powi(2)
}

view Stall(cart: Cart) {
  <circle r="125" fill="url(#lamplight)" class="glow"/>
  <ellipse class="shadow" cy="62" rx="66" ry="11"/>
  <rect class="inside" x="-48" y="-42" width="96" height="56"/>
  <path class="poles" d="M-48 -44V14M48 -44V14"/>
  <path class="steam" d="M-30 -4q-6 -8 0 -14t0 -14M31 -2q6 -8 0 -14t0 -14"/>
  <Food cart={cart}/>
  <rect class="wood" x="-53" y="12" width="106" height="38" rx="5"/>
  <rect class="counter" x="-60" y="8" width="120" height="9" rx="4"/>
  <text y="38">{cart.name}</text>
  for x in [-34, 34] {
    <circle class="wheel" cx={x} cy="55" r="9"/>
  }

  <path
    class="awning"
    d="M-50 -72H50L65 -46a13 11 0 0 1 -26 0a13 11 0 0 1 -26 0a13 11 0 0 1 -26 0a13 11 0 0 1 -26 0a13 11 0 0 1 -26 0Z"
  />
  <path
    class="stripes"
    d="M-30 -72h20L-13 -46a13 11 0 0 1 -26 0ZM10 -72h20L39 -46a13 11 0 0 1 -26 0Z"
  />
  <rect class="ridge" x="-54" y="-77" width="108" height="8" rx="4"/>
}

view Food(cart: Cart) {
  match cart {
    :jiaozi => <path
      class="dough"
      d="M-27 8Q-30 -8 -19 -14Q-16 -24 -7 -22Q0 -28 7 -22Q16 -24 19 -14Q30 -8 27 8ZM-15 -15l3 5M0 -21v7M15 -15l-3 5"
    />
    :bao => <path
      class="dough"
      d="M-21 8Q-31 -13 -6 -23L-5 -29L0 -26L5 -29L6 -23Q31 -13 21 8ZM-4 -22l-7 8M4 -22l7 8M0 -22v8"
    />
    :wonton => {
      <path class="dough" d="M-20 -12l2 -13l9 4l7 -8l8 8l11 -4l3 13Z"/>
      <path class="china" d="M-26 -13H26Q25 3 13 8H-13Q-25 3 -26 -13Z"/>
    }
    :tea => <path
      class="china"
      d="M-14 8Q-21 3 -20 -5L-30 -18L-18 -13Q-13 -22 -4 -22a4 4 0 1 1 8 0Q13 -22 18 -14C33 -20 32 2 19 1Q17 6 14 8Z"
    />
  }

  <path class="face" d="M-9 -4v1M9 -4v1"/>
  <path class="smile" d="M-3 -1q3 4 6 0"/>
}
