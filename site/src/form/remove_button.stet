import icons { Icon }

// After a double click's first half, this button stands for the next row or setup, so the second
// half mustn't count. If another control has come under the pointer, Stet drops it.
pub view RemoveButton(label: Str = "", on.remove, ...button) {
  <button
    class="ghost"
    class.icon={label.is_empty()}
    on.click={if event.click_count <= 1 { on.remove() }}
    ...
  >
    <Icon name={icons.x}/>{label}
  </button>
}
