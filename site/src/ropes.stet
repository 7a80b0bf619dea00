import ./curve { Curves }
import ./paint { coats_of }

pub view Ropes(curves: Curves) {
  live coats = coats_of(curves)

  // This fills the notches that are left where two layers' edges meet on a bend.
  <path
    class="outline"
    d={@coats.map(coat => coat.edge).join("")}
    stroke-width={1.7 * curves.thickness}
  />
  <g class="ropes">
    for i, coat in @coats key i {
      <g class={coat.line.name}>
        <path class="edge" d={coat.edge} stroke-width={1.7 * curves.thickness}/>
        <path class="rope" d={coat.rope} stroke-width={curves.thickness}/>
        <path class="twine" d={coat.twine} stroke-width={0.14 * curves.thickness}/>
      </g>
    }
  </g>
}
