// The drawings. A criterion has the same color in all of them, which goes by its position.

pub view Swatch(criterion: Int) {
  <span class="swatch criterion-{criterion}" aria-hidden="true"></span>
}
