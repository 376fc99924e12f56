// Lets a click past an open menu to the watch's buttons, so that the menu doesn't cost a tap.
//
// A menu has a backdrop of its own, which covers the page and takes the click that closes it. This
// one takes its place, and lies beneath the buttons that have the class `above-menu-backdrop`.
import widgets/menus

// Draw it first in the page's `main`, while the watch runs. It shows only when a menu is open.
pub view MenuBackdrop() {
  <div class="backdrop" role="presentation" on.click={menus.close_menu()}></div>
}
