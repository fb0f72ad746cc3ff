// Which of the page's tabs is showing.
pub type Screen = board | downloads | room

pub var screen = Screen.board

pub fn go_to(next: Screen) {
  @screen = next
  Window.scroll_into_view("top")
}
