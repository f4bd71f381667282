import ./art/colors

// A load's number, in the color that its mark has on the arm.
pub view LoadNumber(index: Int) {
  <span class="load-number" style.background-color={colors.of_load(index)}>"{index + 1}"</span>
}
