import ./curve { Curves }
import ./paint { coats_of }

pub view Ropes(curves: Curves) {
  <g class="ropes">
    for i, coat in coats_of(curves) key i {
      <g class={coat.line.name}>
        <path class="edge" d={coat.edge} stroke-width={1.7 * curves.thickness}/>
        <path class="rope" d={coat.rope} stroke-width={curves.thickness}/>
        <path class="twine" d={coat.twine} stroke-width={0.14 * curves.thickness}/>
      </g>
    }
  </g>
}
